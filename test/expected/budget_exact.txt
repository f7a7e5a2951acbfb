Fitted: 6 x 13 g, 2.124 L/100 km, passes
Budget: 100,000
Advice: swap to #1, which saves 20,000 over 20,000 km.

#      Total     Cost  Pays back  L/100 km  Rollers              Sets to buy  Spring  Peak rpm  Belt slip  Climb
1  4,228,000  100,000  16,667 km     2.064  6 x 15 g             15 g         fitted      6818      90.9%  22.6%
2  4,248,000        0          -     2.124  6 x 13 g             none         fitted      7187      91.8%  25.0%
3  4,284,000  100,000  31,250 km     2.092  3 x 13 g + 3 x 15 g  15 g         fitted      6950      91.4%  23.7%
