Recommended: Pond Cut + East Cut, at a cost of 350,000. The average cell clears 10.4 h sooner.
Days of tides tried at the moorings: 5 for this layout, 5 for lower ranks.
Only layouts with East Cut were tried.

Rank  Layout                   Cost  Sooner by  Cost per hour  Verdict
   1  Pond Cut + East Cut   350,000     10.4 h      33,686.24  recommended
   2  East Cut + Inner Cut  320,000      3.2 h     100,156.49  within limits
   3  East Cut              300,000      1.6 h     184,426.23  within limits

Each digit in a map is 6 h of clearing time: 0 is under 6 h, 1 is under 12 h, and so on.
! not clear in 5 days   X cut off   _ dry   ~ sea   ^ island   . wall

== With no new opening ==

  1       5
1 ~ . 6 5 . X
2 ~ . 5 5 . .
3 ~ 3 5 5 7 8
4 ~ . . . . .
5 ~ ~ ~ ~ ~ ~

Slowest corners  Clear after
row 3, column 6       49.6 h
row 1, column 3       38.4 h

Cut off from the sea: 1 cell
  row 1, column 6

Mooring  Peak m/s  Limit
Barges      0.005    0.3

Opening (m³)                  Water in  Water out  Dye in   Dye out
entrance at row 3, column 2  389,573.3  414,725.9     0.0  74,168.0

In the dock (m³)  At release  At the end  Unaccounted
water               81,600.0    56,447.4          0.0
dye                 81,600.0     7,432.0          0.0

== With Pond Cut + East Cut ==

  1       5
1 ~ . 6 5 . 9
2 ~ . 5 3 . .
3 ~ 3 3 5 5 7
4 ~ . . . . .
5 ~ ~ ~ ~ ~ ~

Slowest corners  Clear after
row 1, column 6       58.8 h
row 1, column 3       36.3 h

Cut off from the sea: none

Mooring  Peak m/s  Limit
Barges      0.005    0.3

Opening (m³)                  Water in  Water out    Dye in   Dye out
entrance at row 3, column 2  418,551.7  443,156.1       0.0  75,441.6
Pond Cut (within the dock)    43,288.6   46,087.0  11,526.9  18,085.5
East Cut                      15,322.0   18,668.6       0.0   5,392.5

In the dock (m³)  At release  At the end  Unaccounted
water               81,600.0    53,649.0          0.0
dye                 81,600.0       765.9          0.0
