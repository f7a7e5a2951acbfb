Fitted: 3 x 12 g + 3 x 15 g, 2.107 L/100 km, passes
Advice: keep what's fitted.

#      Total     Cost   Pays back  L/100 km  Rollers                         Sets to buy  Spring   Peak rpm  Belt slip  Climb
1  4,214,000        0           -     2.107  3 x 12 g + 3 x 15 g             none         fitted       7065      91.6%  24.3%
2  4,214,000   86,000   20,000 km     2.064  6 x 15 g                        15 g         fitted       6818      90.9%  22.6%
3  4,309,000  211,000   36,380 km     2.049  6 x 18 g                        18 g         1500rpm      6818      82.1%  22.7%
4  4,322,000  156,000   65,000 km     2.083  2 x 10 g + 2 x 15 g + 2 x 18 g  10 g, 18 g   fitted       6876      91.2%  23.3%
5  4,340,000  156,000  104,000 km     2.092  3 x 10 g + 3 x 18 g             10 g, 18 g   fitted       6950      91.4%  23.7%
6  4,356,000   76,000       never     2.140  3 x 10 g + 3 x 15 g             10 g         fitted       7315      91.8%  25.4%
