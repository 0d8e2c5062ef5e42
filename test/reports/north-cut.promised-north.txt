Recommended: North Cut + Pond Cut, at a cost of 130,000. The average cell clears 6.7 h sooner.
Only layouts with North Cut were tried.

Rank  Layout                   Cost  Sooner by  Cost per hour  Verdict
   1  North Cut + Pond Cut  130,000      6.7 h      19,539.08  recommended
   2  North Cut + East Cut  380,000      1.8 h     212,686.57  within limits
   3  North Cut              80,000     -0.4 h              -  no improvement

Each digit in a map is 12 h of clearing time: 0 is under 12 h, 1 is under 24 h, and so on.
! not clear in 5 days   X cut off   _ dry   ~ sea   ^ island   . wall

== With no new opening ==

  1       5
1 ~ . 3 2 . X
2 ~ . 2 2 . .
3 ~ 1 2 2 3 4
4 ~ . . . . .
5 ~ ~ ~ ~ ~ ~

Slowest corners  Clear after
row 3, column 6       49.6 h
row 1, column 3       38.4 h

Cut off from the sea: 1 cell
  row 1, column 6

Opening (m³)                  Water in  Water out  Dye in   Dye out
entrance at row 3, column 2  389,573.3  414,725.9     0.0  74,168.0

In the dock (m³)  At release  At the end  Unaccounted
water               81,600.0    56,447.4          0.0
dye                 81,600.0     7,432.0          0.0

== With North Cut + Pond Cut ==

  1       5
1 ~ . 2 2 . 5
2 ~ . 1 2 . .
3 ~ 1 2 2 3 4
4 ~ . . . . .
5 ~ ~ ~ ~ ~ ~

Slowest corners  Clear after
row 1, column 6       71.4 h
row 1, column 3       32.1 h

Cut off from the sea: none

Opening (m³)                  Water in  Water out    Dye in   Dye out
entrance at row 3, column 2  383,210.9  414,730.8       0.0  69,423.1
North Cut                     49,862.8   46,293.8       0.0  10,748.2
Pond Cut (within the dock)    43,288.6   46,086.9  15,132.7  21,543.7

In the dock (m³)  At release  At the end  Unaccounted
water               81,600.0    53,649.1          0.0
dye                 81,600.0     1,428.7          0.0
