Fitted: 6 x 13 g, 2.124 L/100 km, passes
Budget: 99,999
Advice: keep what's fitted.

#      Total    Cost  Pays back  L/100 km  Rollers              Sets to buy  Spring  Peak rpm  Belt slip  Climb
1  4,248,000       0          -     2.124  6 x 13 g             none         fitted      7187      91.8%  25.0%
2  4,375,000  95,000      never     2.140  3 x 12 g + 3 x 13 g  12 g         fitted      7315      91.8%  25.4%
3  4,411,000  95,000      never     2.158  6 x 12 g             12 g         fitted      7451      91.8%  25.9%
4  4,444,000  90,000      never     2.177  3 x 10 g + 3 x 13 g  10 g         fitted      7587      91.8%  26.4%
5  4,528,000  90,000      never     2.219  3 x 8 g + 3 x 13 g   8 g          fitted      7873      91.8%  27.4%
6  4,574,000  90,000      never     2.242  6 x 10 g             10 g         fitted      8006      91.8%  28.0%
7  4,802,000  90,000      never     2.356  6 x 8 g              8 g          fitted      8580      91.8%  28.2%
