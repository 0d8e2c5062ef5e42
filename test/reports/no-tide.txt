Nothing is recommended: the plan has no culverts.

Each digit in a map is 2 h of clearing time: 0 is under 2 h, 1 is under 4 h, and so on.
! not clear in 2 days   X cut off   _ dry   ~ sea   ^ island   . wall

== With no new opening ==

  1
1 ~ 5

Slowest corners  Clear after
row 1, column 2       11.0 h

Cut off from the sea: none

Opening (m³)                 Water in  Water out  Dye in  Dye out
entrance at row 1, column 2       0.0        0.0     0.0  1,198.3

In the dock (m³)  At release  At the end  Unaccounted
water                1,200.0     1,200.0          0.0
dye                  1,200.0         1.7          0.0
