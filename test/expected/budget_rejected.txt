Fitted: 6 x 18 g, 1.995 L/100 km, REJECTED: can't climb the ramp
Budget: 90,000
Advice: swap to #1, since what's fitted is rejected.

#      Total    Cost  Pays back  L/100 km  Rollers              Sets to buy  Spring  Peak rpm  Belt slip  Climb
1  4,274,000  90,000      never     2.092  3 x 10 g + 3 x 18 g  10 g         fitted      6950      91.4%  23.7%
2  4,338,000  90,000      never     2.124  3 x 8 g + 3 x 18 g   8 g          fitted      7187      91.8%  25.0%
3  4,574,000  90,000      never     2.242  6 x 10 g             10 g         fitted      8006      91.8%  28.0%
4  4,802,000  90,000      never     2.356  6 x 8 g              8 g          fitted      8580      91.8%  28.2%
