Fitted: 6 x 12 g, 2.158 L/100 km, passes
Budget: 0
Advice: swap to #1, which saves 188,000 over 20,000 km.

#      Total  Cost  Pays back  L/100 km  Rollers              Sets to buy  Spring  Peak rpm  Belt slip  Climb
1  4,128,000     0       0 km     2.064  6 x 15 g             15 g         fitted      6818      90.9%  22.6%
2  4,214,000     0       0 km     2.107  3 x 12 g + 3 x 15 g  15 g         fitted      7065      91.6%  24.3%
3  4,316,000     0          -     2.158  6 x 12 g             none         fitted      7451      91.8%  25.9%
