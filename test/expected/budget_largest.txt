Fitted: 6 x 13 g, 2.124 L/100 km, passes
Budget: 100,000,000
Advice: swap to #1, which saves 31,000 over 20,000 km.

#      Total     Cost  Pays back  L/100 km  Rollers              Sets to buy  Spring  Peak rpm  Belt slip  Climb
1  4,217,000  115,000  15,754 km     2.051  3 x 13 g + 3 x 18 g  18 g         fitted      6302      90.7%  22.0%
2  4,228,000  100,000  16,667 km     2.064  6 x 15 g             15 g         fitted      6383      90.9%  22.6%

Warning: checked only up to 60 km/h, but it can go faster on a level road. Raise top_speed_kmh to 86.
