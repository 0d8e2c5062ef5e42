Recommended: Under, at a cost of 1,000. The average cell clears 12.5 h sooner.

Rank  Layout   Cost  Sooner by  Cost per hour  Verdict
   1  Under   1,000     12.5 h          79.95  recommended

Each digit in a map is 3 h of clearing time: 0 is under 3 h, 1 is under 6 h, and so on.
! not clear in 2 days   X cut off   _ dry   ~ sea   ^ island   . wall

== With no new opening ==

  1
1 ~ 7 ^ X

Slowest corners  Clear after
row 1, column 2       23.0 h

Cut off from the sea: 1 cell
  row 1, column 4

Opening (m³)                 Water in  Water out  Dye in  Dye out
entrance at row 1, column 2   4,800.0    4,853.6     0.0  1,909.2

In the dock (m³)  At release  At the end  Unaccounted
water                4,000.0     3,946.4          0.0
dye                  4,000.0     2,090.8          0.0

== With Under ==

  1
1 ~ 7 ^ 7

Slowest corners  Clear after
row 1, column 2       23.0 h

Cut off from the sea: none

Opening (m³)                 Water in  Water out  Dye in  Dye out
entrance at row 1, column 2   4,800.0    4,853.6     0.0  1,909.2
Under                         4,800.1    4,853.6     0.0  1,909.2

In the dock (m³)  At release  At the end  Unaccounted
water                4,000.0     3,892.8          0.0
dye                  4,000.0       181.6          0.0
