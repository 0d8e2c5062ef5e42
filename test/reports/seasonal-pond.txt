Nothing is recommended: the plan has no culverts.

Each digit in a map is 1 h of clearing time: 0 is under 1 h, 1 is under 2 h, and so on.
! not clear in 15 days   X cut off   _ dry   ~ sea   ^ island   . wall

== With no new opening ==

  1
1 ~ 5 _ !

Slowest corners  Clear after
row 1, column 4    not clear

Cut off from the sea: none

Opening (m³)                 Water in  Water out  Dye in  Dye out
entrance at row 1, column 2  24,801.5   24,798.4     0.0  1,520.0

In the dock (m³)  At release  At the end  Unaccounted
water                3,160.0     3,163.0          0.0
dye                  3,160.0     1,640.0          0.0
