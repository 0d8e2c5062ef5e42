Nothing is recommended: the plan has no culverts.

Each digit in a map is 1 h of clearing time: 0 is under 1 h, 1 is under 2 h, and so on.
! not clear in 15 days   X cut off   _ dry   ~ sea   ^ island   . wall

== With no new opening ==

  1
1 ~ 5 _ X

Slowest corners  Clear after
row 1, column 2        5.5 h

Cut off from the sea: 2 cells
  row 1, columns 3 to 4

Opening (m³)                 Water in  Water out  Dye in  Dye out
entrance at row 1, column 2  37,199.9   37,199.9     0.0  1,680.0

In the dock (m³)  At release  At the end  Unaccounted
water                3,360.0     3,360.0          0.0
dye                  3,360.0     1,680.0          0.0
