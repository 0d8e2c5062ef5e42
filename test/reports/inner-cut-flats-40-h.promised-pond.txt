Nothing is recommended: no layout both meets every target and keeps the current limits.
Only layouts with Pond Cut were tried.

Rank  Layout                   Cost  Sooner by  Cost per hour  Hours over  Verdict
   1  Pond Cut + East Cut   350,000     10.4 h      33,686.24       5.2 h  misses East flats
   2  Pond Cut + Inner Cut   70,000      6.9 h      10,101.01       7.0 h  misses East flats
   3  Pond Cut               50,000      5.9 h       8,438.82      17.1 h  misses East flats

Each digit in a map is 6 h of clearing time: 0 is under 6 h, 1 is under 12 h, and so on.
! not clear in 5 days   X cut off   _ dry   ~ sea   ^ island   . wall

== With no new opening ==

  1       5
1 ~ . 6 5 . X
2 ~ . 5 5 . .
3 ~ 3 5 5 7 8
4 ~ . . . . .
5 ~ ~ ~ ~ ~ ~

Frontage    Slowest cell     Clear after  Target
East flats  row 3, column 6       49.6 h    40 h  missed

Slowest corners  Clear after
row 3, column 6       49.6 h
row 1, column 3       38.4 h

Cut off from the sea: 1 cell
  row 1, column 6

Opening (m³)                  Water in  Water out  Dye in   Dye out
entrance at row 3, column 2  389,573.3  414,725.9     0.0  74,168.0

In the dock (m³)  At release  At the end  Unaccounted
water               81,600.0    56,447.4          0.0
dye                 81,600.0     7,432.0          0.0
