Nothing is recommended: the plan has no culverts.

Each digit in a map is 6 h of clearing time: 0 is under 6 h, 1 is under 12 h, and so on.
! not clear in 2 days   X cut off   _ dry   ~ sea   ^ island   . wall

== With no new opening ==

  1       5
1 ~ 5 . 5 ~
2 . . X . .

Slowest corners  Clear after
row 1, column 2       33.0 h

Cut off from the sea: 1 cell
  row 2, column 3

Opening (m³)                 Water in  Water out  Dye in  Dye out
entrance at row 1, column 2   4,800.0    4,853.6     0.0  1,909.2
entrance at row 1, column 4   4,800.0    4,853.6     0.0  1,909.2

In the dock (m³)  At release  At the end  Unaccounted
water                6,000.0     5,892.8          0.0
dye                  6,000.0     2,181.6          0.0
