54 of 76 combinations passed.
Limits: 9000 rpm, 100% belt slip, and a 22.0% climb at up to 25 km/h with a passenger.

#  L/100 km  km/L  Rollers                         Total g  Spring    Peak rpm  Belt slip  Climb
1     2.049  48.8  6 x 18 g                            108  1500rpm       6818      82.1%  22.7%
2     2.064  48.4  6 x 15 g                             90  standard      6818      90.9%  22.6%
3     2.083  48.0  2 x 10 g + 2 x 15 g + 2 x 18 g       86  standard      6876      91.2%  23.3%

Reasons for rejecting 22
slips the belt         17
overspeeds the engine   1
can't climb the ramp   21
