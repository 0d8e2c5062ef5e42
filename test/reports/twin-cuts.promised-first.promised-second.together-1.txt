Recommended: Second, at a cost of 3,000. The average cell clears 25.0 h sooner.
Only layouts with Second were tried.

Rank  Layout   Cost  Sooner by  Cost per hour  Verdict
   1  Second  3,000     25.0 h         119.92  recommended

Each digit in a map is 3 h of clearing time: 0 is under 3 h, 1 is under 6 h, and so on.
! not clear in 2 days   X cut off   _ dry   ~ sea   ^ island   . wall

== With no new opening ==

  1
1 ~ . X

Cut off from the sea: 1 cell
  row 1, column 3

In the dock (m³)  At release  At the end  Unaccounted
water                2,000.0     2,000.0          0.0
dye                  2,000.0     2,000.0          0.0

== With Second ==

  1
1 ~ . 7

Slowest corners  Clear after
row 1, column 3       23.0 h

Cut off from the sea: none

Opening (m³)  Water in  Water out  Dye in  Dye out
Second         4,800.0    4,853.6     0.0  1,909.2

In the dock (m³)  At release  At the end  Unaccounted
water                2,000.0     1,946.4          0.0
dye                  2,000.0        90.8          0.0
