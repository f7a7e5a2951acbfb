8 of 18 combinations passed.
Limits: 9000 rpm, 100% belt slip, and a 22.0% climb at up to 25 km/h with a passenger.

#  L/100 km  km/L  Rollers                          Total g  Spring    Peak rpm  Belt slip  Climb
1     2.055  48.7  8 x 11.5 g                            92  standard      6818      90.8%  22.2%
2     2.055  48.7  8 x 11.5 g                            92  copy          6818      90.8%  22.2%
3     2.068  48.4  4 x 8 g + 2 x 11.5 g + 2 x 17 g       89  standard      6818      91.0%  22.7%
4     2.068  48.4  4 x 8 g + 2 x 11.5 g + 2 x 17 g       89  copy          6818      91.0%  22.7%
5     2.124  47.1  4 x 8 g + 4 x 11.5 g                  78  standard      7187      91.8%  25.0%
6     2.124  47.1  4 x 8 g + 4 x 11.5 g                  78  copy          7187      91.8%  25.0%
7     2.211  45.2  8 x 8 g                               64  standard      7823      91.8%  27.2%
8     2.211  45.2  8 x 8 g                               64  copy          7823      91.8%  27.2%

Reasons for rejecting 10
can't climb the ramp  10

Rollers                          Total g  Spring    Peak rpm  Belt slip  Climb  Rejected because it
2 x 8 g + 4 x 11.5 g + 2 x 17 g       96  standard      6818      90.6%  21.6%  can't climb the ramp
4 x 8 g + 4 x 17 g                   100  standard      6818      90.3%  21.0%  can't climb the ramp
2 x 8 g + 2 x 11.5 g + 4 x 17 g      107  standard      6818      89.9%  20.0%  can't climb the ramp
4 x 11.5 g + 4 x 17 g                114  standard      6818      89.5%  19.2%  can't climb the ramp
8 x 17 g                             136  standard      6818      88.5%  17.2%  can't climb the ramp
2 x 8 g + 4 x 11.5 g + 2 x 17 g       96  copy          6818      90.6%  21.6%  can't climb the ramp
4 x 8 g + 4 x 17 g                   100  copy          6818      90.3%  21.0%  can't climb the ramp
2 x 8 g + 2 x 11.5 g + 4 x 17 g      107  copy          6818      89.9%  20.0%  can't climb the ramp
4 x 11.5 g + 4 x 17 g                114  copy          6818      89.5%  19.2%  can't climb the ramp
8 x 17 g                             136  copy          6818      88.5%  17.2%  can't climb the ramp
