2 of 3 combinations passed.
Limits: 6800 rpm, 100% belt slip, and a 15.0% climb at up to 25 km/h with a passenger.

#  L/100 km  km/L  Rollers             Total g  Spring  Peak rpm  Belt slip  Climb
1     2.101  47.6  6 x 10 g                 60  soft        6359      97.9%  21.6%
2     2.147  46.6  3 x 8 g + 3 x 10 g       54  soft        6607      97.9%  23.4%

Reasons for rejecting 1
overspeeds the engine  1

Warning: checked only up to 72 km/h, but it can go faster on a level road. Raise top_speed_kmh to 82.
