Fitted: 6 x 13 g, 2.124 L/100 km, passes
Advice: swap to #1, which saves 31,000 over 20,000 km.

#      Total     Cost  Pays back  L/100 km  Rollers                         Sets to buy  Spring   Peak rpm  Belt slip  Climb
1  4,217,000  115,000  15,754 km     2.051  3 x 13 g + 3 x 18 g             18 g         fitted       6818      90.7%  22.0%
2  4,228,000  100,000  16,667 km     2.064  6 x 15 g                        15 g         fitted       6818      90.9%  22.6%
3  4,248,000        0          -     2.124  6 x 13 g                        none         fitted       7187      91.8%  25.0%
4  4,284,000  100,000  31,250 km     2.092  3 x 13 g + 3 x 15 g             15 g         fitted       6950      91.4%  23.7%
5  4,290,000  180,000  26,087 km     2.055  2 x 13 g + 2 x 15 g + 2 x 18 g  15 g, 18 g   fitted       6818      90.8%  22.2%
6  4,323,000  225,000  30,000 km     2.049  6 x 18 g                        18 g         1500rpm      6818      82.1%  22.7%
