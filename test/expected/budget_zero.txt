Fitted: 6 x 13 g, 2.124 L/100 km, passes
Budget: 0
Advice: keep what's fitted.

#      Total  Cost  Pays back  L/100 km  Rollers   Sets to buy  Spring  Peak rpm  Belt slip  Climb
1  4,248,000     0          -     2.124  6 x 13 g  none         fitted      7187      91.8%  25.0%
