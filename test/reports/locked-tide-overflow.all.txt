Nothing is recommended: no layout both clears the dock sooner and keeps the current limits.

Rank  Layout     Cost  Sooner by  Cost per hour  Verdict
   1  Overflow  1,000      0.0 h              -  no improvement

Each digit in a map is 1 h of clearing time: 0 is under 1 h, 1 is under 2 h, and so on.
! not clear in 15 days   X cut off   _ dry   ~ sea   ^ island   . wall

== With no new opening ==

  1
1 ~ . X

Cut off from the sea: 1 cell
  row 1, column 3

In the dock (m³)  At release  At the end  Unaccounted
water                1,680.0     1,680.0          0.0
dye                  1,680.0     1,680.0          0.0

== With Overflow ==

  1
1 ~ . X

Cut off from the sea: 1 cell
  row 1, column 3

Opening (m³)  Water in  Water out  Dye in  Dye out
Overflow           0.0        0.0     0.0      0.0

In the dock (m³)  At release  At the end  Unaccounted
water                1,680.0     1,680.0          0.0
dye                  1,680.0     1,680.0          0.0
