Nothing is recommended: the plan has no culverts.

Each digit in a map is 1 h of clearing time: 0 is under 1 h, 1 is under 2 h, and so on.
! not clear in 15 days   X cut off   _ dry   ~ sea   ^ island   . wall

== With no new opening ==

  1       5        10
1 ~ 5 5 _ _ _ _ _ _ !

Slowest corners   Clear after
row 1, column 10    not clear
row 1, column 3         5.5 h

Cut off from the sea: none

Opening (m³)                 Water in  Water out  Dye in  Dye out
entrance at row 1, column 2  33,132.2   33,401.3     0.0  1,649.8

In the dock (m³)  At release  At the end  Unaccounted
water                4,874.0     4,604.9          0.0
dye                  4,874.0     3,224.2          0.0
