Rollers    2 x 5 g + 2 x 9 g + 2 x 14 g + 2 x 18.5 g, 93 g in all
In order   5 14 9 18.5 5 14 9 18.5
Spring     standard
Verdict    passes
Engine     at most 6818 rpm, at 90 km/h (limit 9000)
Belt slip  at most 90.7% of its grip, at 18.37 km/h (slips above 100%)
Climb      at least 22.0% with a passenger, up to 25 km/h (needs 22.0%)
Fuel       1.980 L/100 km, or 50.5 km/L

At full throttle
km/h  Ratio   rpm  Belt slip  Climb
   0   2.59  3800      86.9%  28.5%  clutch slipping
  40   1.35  5721      77.1%  13.7%
  80   0.78  6602      63.9%   0.3%
  90   0.71  6818      61.6%  -2.6%

On the typical rides
Ride          km/h  Ratio   rpm  Belt slip  L/100 km
to a pickup     40   1.05  4451      23.5%     1.622
with a fare     35   1.15  4262      23.7%     1.716
pulling away    20   1.97  4174      51.4%     4.019
flyover         40   1.24  5246      53.6%     3.313
main road       60   0.87  5562      39.5%     2.066
downhill        45   0.75  3602       0.0%     0.574
