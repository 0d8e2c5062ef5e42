Recommended: North Cut, at a cost of 200,000. It's the cheapest safe layout that meets every target.

Rank  Layout        Cost  Sooner by  Cost per hour  Hours over  Verdict
   1  North Cut  200,000     -0.1 h              -       0.0 h  recommended

Each digit in a map is 6 h of clearing time: 0 is under 6 h, 1 is under 12 h, and so on.
! not clear in 15 days   X cut off   _ dry   ~ sea   ^ island   . wall

== With no new opening ==

  1       5
1 ~ . 6 5 . X
2 ~ . 5 5 . .
3 ~ 3 5 5 7 8
4 ~ . . . . .
5 ~ ~ ~ ~ ~ ~

Frontage     Slowest cell     Clear after  Target
North flats  row 1, column 3       38.4 h    38 h  missed

Slowest corners  Clear after
row 3, column 6       49.6 h
row 1, column 3       38.4 h

Cut off from the sea: 1 cell
  row 1, column 6

Opening (m³)                    Water in    Water out  Dye in   Dye out
entrance at row 3, column 2  1,071,374.8  1,071,375.5     0.0  74,879.1

In the dock (m³)  At release  At the end  Unaccounted
water               81,600.0    81,599.3          0.0
dye                 81,600.0     6,720.9          0.0

== With North Cut ==

  1       5
1 ~ . 6 5 . X
2 ~ . 5 5 . .
3 ~ 3 5 5 7 8
4 ~ . . . . .
5 ~ ~ ~ ~ ~ ~

Frontage     Slowest cell     Clear after  Target
North flats  row 1, column 3       37.2 h    38 h

Slowest corners  Clear after
row 3, column 6       50.6 h
row 1, column 3       37.2 h

Cut off from the sea: 1 cell
  row 1, column 6

Opening (m³)                    Water in    Water out  Dye in   Dye out
entrance at row 3, column 2  1,044,415.9  1,046,440.4     0.0  72,201.0
North Cut                       27,410.8     25,387.0     0.0   2,678.0

In the dock (m³)  At release  At the end  Unaccounted
water               81,600.0    81,599.3          0.0
dye                 81,600.0     6,721.0          0.0
