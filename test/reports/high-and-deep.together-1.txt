Recommended: Deep Cut, at a cost of 300,000. The average cell clears 334.1 h sooner.
Days of tides tried at the moorings: 365 for this layout, 15 for lower ranks.

Rank  Layout       Cost  Sooner by  Cost per hour  Verdict
   1  High Cut  100,000    226.6 h         441.27  too fast at Berth
   2  Deep Cut  300,000    334.1 h         897.80  recommended

Each digit in a map is 6 h of clearing time: 0 is under 6 h, 1 is under 12 h, and so on.
! not clear in 15 days   X cut off   _ dry   ~ sea   ^ island   . wall

== With no new opening ==

  1
1 ~ . X X

Cut off from the sea: 2 cells
  row 1, columns 3 to 4

Mooring  Peak m/s  Limit
Berth       0.000   0.79

In the dock (m³)  At release  At the end  Unaccounted
water               26,014.0    26,014.0          0.0
dye                 26,014.0    26,014.0          0.0

== With Deep Cut ==

  1
1 ~ . 3 5

Slowest corners  Clear after
row 1, column 4       31.4 h

Cut off from the sea: none

Mooring  Peak m/s  Limit
Berth       0.512   0.79

Opening (m³)   Water in  Water out  Dye in   Dye out
Deep Cut      466,601.4  467,852.3     0.0  25,137.3

In the dock (m³)  At release  At the end  Unaccounted
water               25,137.3    23,886.4          0.0
dye                 25,137.3         0.0          0.0
