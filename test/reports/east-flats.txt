Recommended: East Cut, at a cost of 300,000. It's the cheapest safe layout that meets every target.

Rank  Layout                  Cost  Sooner by  Cost per hour  Hours over  Verdict
   1  East Cut             300,000      1.6 h     184,426.23       0.0 h  recommended
   2  Pond Cut + East Cut  350,000     34.4 h      10,177.38       0.0 h  within limits
   3  Pond Cut              50,000     29.9 h       1,670.84       9.1 h  misses East flats

Each digit in a map is 6 h of clearing time: 0 is under 6 h, 1 is under 12 h, and so on.
! not clear in 15 days   X cut off   _ dry   ~ sea   ^ island   . wall

== With no new opening ==

  1       5
1 ~ . 6 5 . X
2 ~ . 5 5 . .
3 ~ 3 5 5 7 8
4 ~ . . . . .
5 ~ ~ ~ ~ ~ ~

Frontage    Slowest cell     Clear after  Target
East flats  row 3, column 6       49.6 h    48 h  missed

Slowest corners  Clear after
row 3, column 6       49.6 h
row 1, column 3       38.4 h

Cut off from the sea: 1 cell
  row 1, column 6

Opening (m³)                    Water in    Water out  Dye in   Dye out
entrance at row 3, column 2  1,071,374.8  1,071,375.5     0.0  74,879.1

In the dock (m³)  At release  At the end  Unaccounted
water               81,600.0    81,599.3          0.0
dye                 81,600.0     6,720.9          0.0

== With East Cut ==

  1       5
1 ~ . 6 5 . X
2 ~ . 5 5 . .
3 ~ 3 5 5 5 7
4 ~ . . . . .
5 ~ ~ ~ ~ ~ ~

Frontage    Slowest cell     Clear after  Target
East flats  row 3, column 6       43.4 h    48 h

Slowest corners  Clear after
row 3, column 6       43.4 h
row 1, column 3       38.9 h

Cut off from the sea: 1 cell
  row 1, column 6

Opening (m³)                    Water in    Water out  Dye in   Dye out
entrance at row 3, column 2  1,036,995.1  1,030,469.9     0.0  70,218.5
East Cut                        36,288.7     42,814.6     0.0   4,661.3

In the dock (m³)  At release  At the end  Unaccounted
water               81,600.0    81,599.3          0.0
dye                 81,600.0     6,720.2          0.0
