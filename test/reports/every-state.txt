Nothing is recommended: the plan has no culverts.

Each digit in a map is 1 h of clearing time: 0 is under 1 h, 1 is under 2 h, and so on.
! not clear in 2 days   X cut off   _ dry   ~ sea   ^ island   . wall

== With no new opening ==

  1
1 ~ 5 _ X
2 ~ . . .
3 ~ 3 ! !

Frontage  Slowest cell     Clear after  Target
Quay      row 1, column 2        5.5 h    24 h
Bank      -                        dry     1 h
Hollow    row 3, column 3    not clear    47 h  missed
Back row  row 1, column 4      cut off    47 h  missed

Slowest corners  Clear after
row 3, column 4    not clear

Cut off from the sea: 2 cells
  row 1, columns 3 to 4

Opening (m³)                 Water in  Water out  Dye in  Dye out
entrance at row 1, column 2   4,687.4    4,800.0     0.0  1,600.0
entrance at row 3, column 2   4,171.2    4,428.2     0.0  1,137.6

In the dock (m³)  At release  At the end  Unaccounted
water                7,880.0     7,510.5          0.0
dye                  7,880.0     5,142.4          0.0
