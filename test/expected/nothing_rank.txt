0 of 6 combinations passed.
Limits: 9000 rpm, 100% belt slip, and a 30.0% climb at up to 25 km/h with a passenger.

Reasons for rejecting 6
slips the belt         2
overspeeds the engine  1
can't climb the ramp   6

Rollers             Total g  Spring   Peak rpm  Belt slip  Climb  Rejected because it
6 x 8 g                  48  soft         6936     110.6%  16.5%  slips the belt, can't climb the ramp
3 x 8 g + 3 x 18 g       78  soft         6818     103.8%  12.3%  slips the belt, can't climb the ramp
6 x 18 g                108  soft         6818      99.3%  11.3%  can't climb the ramp
6 x 8 g                  48  2000rpm      9213      74.2%  28.2%  overspeeds the engine, can't climb the ramp
3 x 8 g + 3 x 18 g       78  2000rpm      7995      74.2%  28.2%  can't climb the ramp
6 x 18 g                108  2000rpm      6987      74.2%  25.2%  can't climb the ramp
