Fitted: 2 x 10 g + 2 x 13 g + 2 x 15 g, 2.199 L/100 km, passes
Advice: swap to #1, which saves 132,801 over 12,345 km.

 #      Total     Cost   Pays back  L/100 km  Rollers                         Sets to buy  Spring  Peak rpm  Belt slip  Climb
 1  3,382,691  107,000    5,509 km     2.049  6 x 18 g                        18 g         fitted      6305      82.1%  22.7%
 2  3,488,203  107,000    9,837 km     2.115  2 x 13 g + 2 x 15 g + 2 x 18 g  18 g         fitted      6700      82.6%  25.5%
 3  3,515,492        0           -     2.199  2 x 10 g + 2 x 13 g + 2 x 15 g  none         fitted      7178      82.6%  27.8%
 4  3,534,565  107,000   15,023 km     2.144  2 x 10 g + 2 x 15 g + 2 x 18 g  18 g         fitted      6872      82.6%  26.3%
 5  3,568,137  107,000   24,302 km     2.165  2 x 10 g + 2 x 13 g + 2 x 18 g  18 g         fitted      6996      82.6%  26.8%
 6  3,587,427  235,000   17,791 km     2.097  6 x 16 g                        16 g         fitted      6594      82.6%  24.9%
 7  3,605,552  162,000   27,800 km     2.154  3 x 10 g + 3 x 18 g             10 g, 18 g   fitted      6933      82.6%  26.5%
 8  3,619,460  307,000   18,667 km     2.072  3 x 16 g + 3 x 18 g             16 g, 18 g   fitted      6445      82.5%  23.7%
 9  3,646,578  235,000   27,919 km     2.134  2 x 13 g + 2 x 15 g + 2 x 16 g  16 g         fitted      6813      82.6%  26.0%
10  3,646,638  307,000   21,552 km     2.089  2 x 15 g + 2 x 16 g + 2 x 18 g  16 g, 18 g   fitted      6544      82.6%  24.5%
11  3,673,815  307,000   25,491 km     2.106  2 x 13 g + 2 x 16 g + 2 x 18 g  16 g, 18 g   fitted      6647      82.6%  25.2%
12  3,731,308  235,000  151,223 km     2.187  2 x 10 g + 2 x 13 g + 2 x 16 g  16 g         fitted      7117      82.6%  27.4%
13  3,794,136   90,000       never     2.317  6 x 10 g                        10 g         fitted      7744      82.6%  28.2%

Warning: checked only up to 60 km/h, but it can go faster on a level road. Raise top_speed_kmh to 86.
