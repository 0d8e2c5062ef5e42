Recommended: High Cut, at a cost of 100,000. The average cell clears 226.6 h sooner.
Days of tides tried at the moorings: 15 for this layout, 15 for lower ranks.

Rank  Layout       Cost  Sooner by  Cost per hour  Verdict
   1  High Cut  100,000    226.6 h         441.27  recommended

Each digit in a map is 24 h of clearing time: 0 is under 24 h, 1 is under 48 h, and so on.
! not clear in 15 days   X cut off   _ dry   ~ sea   ^ island   . wall

== With no new opening ==

  1
1 ~ . X X

Cut off from the sea: 2 cells
  row 1, columns 3 to 4

Mooring  Peak m/s  Limit
Berth       0.000   0.79

In the dock (m³)  At release  At the end  Unaccounted
water               26,014.0    26,014.0          0.0
dye                 26,014.0    26,014.0          0.0

== With High Cut ==

  1
1 ~ . 5 5

Slowest corners  Clear after
row 1, column 4      142.7 h

Cut off from the sea: none

Mooring  Peak m/s  Limit
Berth       0.772   0.79

Opening (m³)  Water in  Water out  Dye in   Dye out
High Cut      58,825.0   58,836.9     0.0  21,240.5

In the dock (m³)  At release  At the end  Unaccounted
water               25,111.9    25,100.0          0.0
dye                 25,111.9     3,871.4          0.0
