5 of 6 combinations passed.
Limits: 9000 rpm, 100% belt slip, and a 22.0% climb at up to 25 km/h with a passenger.

#  L/100 km  km/L  Rollers             Total g  Spring   Peak rpm  Belt slip  Climb
1     2.049  48.8  6 x 18 g                108  1500rpm      6626      82.1%  22.7%
2     2.104  47.5  6 x 18 g                108  2000rpm      6987      74.2%  25.2%
3     2.187  45.7  3 x 8 g + 3 x 18 g       78  1500rpm      7632      82.6%  27.4%
4     2.249  44.5  3 x 8 g + 3 x 18 g       78  2000rpm      7920      74.2%  28.2%
5     2.429  41.2  6 x 8 g                  48  1500rpm      8857      82.6%  28.2%

Reasons for rejecting 1
overspeeds the engine  1
