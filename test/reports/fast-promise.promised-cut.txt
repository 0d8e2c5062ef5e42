Nothing is recommended: no layout both clears the dock sooner and keeps the current limits.
Only layouts with Cut were tried.

Rank  Layout  Cost  Sooner by  Cost per hour  Verdict
   1  Cut      100     46.2 h           2.17  too fast at Mouth

Each digit in a map is 1 h of clearing time: 0 is under 1 h, 1 is under 2 h, and so on.
! not clear in 15 days   X cut off   _ dry   ~ sea   ^ island   . wall

== With no new opening ==

  1       5
1 ~ . X X X

Cut off from the sea: 3 cells
  row 1, columns 3 to 5

Mooring  Peak m/s  Limit
Mouth       0.000    1.5

In the dock (m³)  At release  At the end  Unaccounted
water              129,000.0   129,000.0          0.0
dye                129,000.0   129,000.0          0.0
