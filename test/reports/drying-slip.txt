Nothing is recommended: no layout both clears the dock sooner and keeps the current limits.

Rank  Layout       Cost  Sooner by  Cost per hour  Verdict
   1  Pipe          100      0.0 h              -  no improvement
   2  Wide          200      0.0 h              -  no improvement
   3  Wide + Pipe   300      0.0 h              -  too fast at Slip

Each digit in a map is 1 h of clearing time: 0 is under 1 h, 1 is under 2 h, and so on.
! not clear in 1 day   X cut off   _ dry   ~ sea   ^ island   . wall

== With no new opening ==

  1       5
1 ~ . X X X . ~

Cut off from the sea: 3 cells
  row 1, columns 3 to 5

Mooring  Peak m/s  Limit
Slip        0.000    0.5

In the dock (m³)  At release  At the end  Unaccounted
water                9,900.0     9,900.0          0.0
dye                  9,900.0     9,900.0          0.0
