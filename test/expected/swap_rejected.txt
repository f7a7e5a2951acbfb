Fitted: 6 x 15 g, 2.014 L/100 km, REJECTED: can't climb the ramp
Advice: swap to #1, since what's fitted is rejected.

#      Total     Cost  Pays back  L/100 km  Rollers              Sets to buy  Spring    Peak rpm  Belt slip  Climb
1  4,238,000  110,000      never     2.064  6 x 15 g             none         standard      6818      90.9%  22.6%
2  4,323,000  225,000      never     2.049  6 x 18 g             18 g         1500rpm       6818      82.1%  22.7%
3  4,332,000   90,000      never     2.121  3 x 8 g + 3 x 15 g   8 g          fitted        7097      98.3%  22.1%
4  4,384,000  170,000      never     2.107  3 x 12 g + 3 x 15 g  12 g         standard      7065      91.6%  24.3%
