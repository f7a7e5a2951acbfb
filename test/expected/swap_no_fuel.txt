Fitted: 6 x 60 g, no fuel figure, REJECTED: can't climb the ramp, can't keep up a ride
Advice: swap to #1, since what's fitted is rejected.

#      Total     Cost  Pays back  L/100 km  Rollers              Sets to buy  Spring    Peak rpm  Belt slip  Climb
1  4,298,000  170,000          -     2.064  6 x 15 g             15 g         standard      6818      90.9%  22.6%
2  4,444,000  230,000          -     2.107  3 x 12 g + 3 x 15 g  12 g, 15 g   standard      7065      91.6%  24.3%
3  4,453,000  205,000          -     2.124  6 x 15 g             15 g         1500rpm       7192      82.6%  25.7%
