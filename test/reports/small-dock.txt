Recommended: Tunnel, at a cost of 9,000. The average cell clears 17.3 h sooner.
Days of tides tried at the moorings: 365 for this layout, 3 for lower ranks.

Rank  Layout          Cost  Sooner by  Cost per hour  Verdict
   1  Pipe             100     19.7 h           5.07  too fast at Berth
   2  Tunnel         9,000     17.3 h         520.39  recommended
   3  Pipe + Tunnel  9,100     17.4 h         523.81  within limits

Each digit in a map is 6 h of clearing time: 0 is under 6 h, 1 is under 12 h, and so on.
! not clear in 3 days   X cut off   _ dry   ~ sea   ^ island   . wall

== With no new opening ==

  1       5
1 ~ 1 1 1 . X X
2 ~ . 3 3 . . X
3 ~ . . . . . .

Slowest corners  Clear after
row 2, column 3       18.3 h

Cut off from the sea: 3 cells
  row 1, columns 6 to 7
  row 2, column 7

Mooring  Peak m/s  Limit
Berth       0.000   0.05

Opening (m³)                 Water in  Water out  Dye in  Dye out
entrance at row 1, column 2  31,998.6   32,278.9     0.0  5,998.4

In the dock (m³)  At release  At the end  Unaccounted
water                9,600.0     9,319.7          0.0
dye                  9,600.0     3,601.6          0.0

== With Tunnel ==

  1       5
1 ~ 1 3 3 . 3 3
2 ~ . 1 1 . . 5
3 ~ . . . . . .

Slowest corners  Clear after
row 2, column 7       31.7 h
row 1, column 4       19.0 h

Cut off from the sea: none

Mooring  Peak m/s  Limit
Berth       0.035   0.05

Opening (m³)                 Water in  Water out   Dye in  Dye out
entrance at row 1, column 2  51,198.4   51,646.8      0.0  9,564.5
Tunnel (within the dock)     19,199.7   19,367.8  1,570.6  5,143.4

In the dock (m³)  At release  At the end  Unaccounted
water                9,600.0     9,151.6          0.0
dye                  9,600.0        35.5          0.0
