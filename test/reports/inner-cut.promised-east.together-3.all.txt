Recommended: Pond Cut + East Cut + Inner Cut, at a cost of 370,000. The average cell clears 11.5 h sooner.
Only layouts with East Cut were tried.

Rank  Layout                              Cost  Sooner by  Cost per hour  Verdict
   1  Pond Cut + East Cut + Inner Cut  370,000     11.5 h      32,239.33  recommended
   2  Pond Cut + East Cut              350,000     10.4 h      33,686.24  within limits
   3  East Cut + Inner Cut             320,000      3.2 h     100,156.49  within limits
   4  East Cut                         300,000      1.6 h     184,426.23  within limits

Each digit in a map is 6 h of clearing time: 0 is under 6 h, 1 is under 12 h, and so on.
! not clear in 5 days   X cut off   _ dry   ~ sea   ^ island   . wall

== With no new opening ==

  1       5
1 ~ . 6 5 . X
2 ~ . 5 5 . .
3 ~ 3 5 5 7 8
4 ~ . . . . .
5 ~ ~ ~ ~ ~ ~

Slowest corners  Clear after
row 3, column 6       49.6 h
row 1, column 3       38.4 h

Cut off from the sea: 1 cell
  row 1, column 6

Opening (m³)                  Water in  Water out  Dye in   Dye out
entrance at row 3, column 2  389,573.3  414,725.9     0.0  74,168.0

In the dock (m³)  At release  At the end  Unaccounted
water               81,600.0    56,447.4          0.0
dye                 81,600.0     7,432.0          0.0

== With Pond Cut + East Cut + Inner Cut ==

  1       5
1 ~ . 6 5 . 9
2 ~ . 5 3 . .
3 ~ 3 3 3 5 7
4 ~ . . . . .
5 ~ ~ ~ ~ ~ ~

Slowest corners  Clear after
row 1, column 6       58.3 h
row 1, column 3       36.7 h

Cut off from the sea: none

Opening (m³)                  Water in  Water out    Dye in   Dye out
entrance at row 3, column 2  418,520.1  443,147.7       0.0  75,673.6
Pond Cut (within the dock)    43,288.6   46,086.9  11,147.4  17,723.5
East Cut                      15,334.5   18,657.9       0.0   5,215.5
Inner Cut (within the dock)        2.9   11,909.2       2.9   2,832.8

In the dock (m³)  At release  At the end  Unaccounted
water               81,600.0    53,649.0          0.0
dye                 81,600.0       710.9          0.0

== With Pond Cut + East Cut ==

  1       5
1 ~ . 6 5 . 9
2 ~ . 5 3 . .
3 ~ 3 3 5 5 7
4 ~ . . . . .
5 ~ ~ ~ ~ ~ ~

Slowest corners  Clear after
row 1, column 6       58.8 h
row 1, column 3       36.3 h

Cut off from the sea: none

Opening (m³)                  Water in  Water out    Dye in   Dye out
entrance at row 3, column 2  418,551.7  443,156.1       0.0  75,441.6
Pond Cut (within the dock)    43,288.6   46,087.0  11,526.9  18,085.5
East Cut                      15,322.0   18,668.6       0.0   5,392.5

In the dock (m³)  At release  At the end  Unaccounted
water               81,600.0    53,649.0          0.0
dye                 81,600.0       765.9          0.0

== With East Cut + Inner Cut ==

  1       5
1 ~ . 6 6 . X
2 ~ . 5 5 . .
3 ~ 3 5 3 5 6
4 ~ . . . . .
5 ~ ~ ~ ~ ~ ~

Slowest corners  Clear after
row 1, column 3       39.3 h
row 3, column 6       38.2 h

Cut off from the sea: 1 cell
  row 1, column 6

Opening (m³)                  Water in  Water out  Dye in   Dye out
entrance at row 3, column 2  376,793.3  398,985.4     0.0  70,016.6
East Cut                      13,469.3   16,429.7     0.0   4,462.0
Inner Cut (within the dock)        0.0   10,522.3     0.0   2,355.6

In the dock (m³)  At release  At the end  Unaccounted
water               81,600.0    56,447.4          0.0
dye                 81,600.0     7,121.4          0.0

== With East Cut ==

  1       5
1 ~ . 6 5 . X
2 ~ . 5 5 . .
3 ~ 3 5 5 5 7
4 ~ . . . . .
5 ~ ~ ~ ~ ~ ~

Slowest corners  Clear after
row 3, column 6       43.4 h
row 1, column 3       38.9 h

Cut off from the sea: 1 cell
  row 1, column 6

Opening (m³)                  Water in  Water out  Dye in   Dye out
entrance at row 3, column 2  376,818.3  398,999.3     0.0  69,827.7
East Cut                      13,449.7   16,421.2     0.0   4,617.7

In the dock (m³)  At release  At the end  Unaccounted
water               81,600.0    56,447.4          0.0
dye                 81,600.0     7,154.6          0.0
