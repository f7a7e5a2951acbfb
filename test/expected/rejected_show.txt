Rollers    6 x 18 g, 108 g in all
In order   18 18 18 18 18 18
Spring     soft
Verdict    REJECTED: can't climb the ramp
Engine     at most 5682 rpm, at 75 km/h (limit 9000)
Belt slip  at most 99.3% of its grip, at 0 km/h (slips above 100%)
Climb      at least 11.3% with a passenger, up to 25 km/h (needs 22.0%)
Fuel       1.897 L/100 km, or 52.7 km/L

At full throttle
km/h  Ratio   rpm  Belt slip  Climb
   0   1.92  2815      99.3%  16.6%  clutch slipping
  25   1.30  3457      97.7%  11.3%
  50   0.81  4323      95.8%   4.8%
  75   0.71  5682      98.7%   0.7%

On the typical rides
Ride          km/h  Ratio   rpm  Belt slip  L/100 km
to a pickup     40   0.89  3778      43.2%     1.477
with a fare     35   0.98  3622      43.1%     1.574
pulling away    20   1.64  3491      79.2%     3.804
flyover         40   1.02  4314      86.7%     3.118
main road       60   0.71  4545      70.8%     1.922
