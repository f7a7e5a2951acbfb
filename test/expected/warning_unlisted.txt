6 of 6 combinations passed.
Limits: 9000 rpm, 100% belt slip, and a 22.0% climb at up to 25 km/h with a passenger.

#  L/100 km  km/L  Rollers   Total g  Spring   Peak rpm  Belt slip  Climb
1     2.049  48.8  6 x 18 g      108  1500rpm      6305      82.1%  22.7%

Warning: checked only up to 60 km/h, but it can go faster on a level road. Raise top_speed_kmh to 86.
