Recommended: Cut, at a cost of 100. The average cell clears 13.2 h sooner.

Rank  Layout  Cost  Sooner by  Cost per hour  Verdict
   1  Cut      100     13.2 h           7.59  recommended

Each digit in a map is 2 h of clearing time: 0 is under 2 h, 1 is under 4 h, and so on.
! not clear in 3 days   X cut off   _ dry   ~ sea   ^ island   . wall

== With no new opening ==

  1       5
1 ~ _ ! ! ! !

Slowest corners  Clear after
row 1, column 3    not clear
row 1, column 6    not clear

Cut off from the sea: none

Opening (m³)                 Water in  Water out  Dye in  Dye out
entrance at row 1, column 2       0.0        0.0     0.0      0.0

In the dock (m³)  At release  At the end  Unaccounted
water                1,760.0     1,760.0          0.0
dye                  1,760.0     1,760.0          0.0

== With Cut ==

  1       5
1 ~ _ 9 _ _ _

Slowest corners  Clear after
row 1, column 3       19.3 h

Cut off from the sea: none

Opening (m³)                 Water in  Water out  Dye in  Dye out
entrance at row 1, column 2       0.0        0.0     0.0      0.0
Cut                           6,736.1    7,043.4     0.0  1,160.0

In the dock (m³)  At release  At the end  Unaccounted
water                1,160.0       852.8          0.0
dye                  1,160.0         0.0          0.0
