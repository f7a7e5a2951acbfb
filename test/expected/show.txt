Rollers    3 x 12 g + 3 x 15 g, 81 g in all
In order   12 15 12 15 12 15
Spring     standard
Verdict    passes
Engine     at most 7065 rpm, at 80.23 km/h (limit 9000)
Belt slip  at most 91.6% of its grip, at 19.74 km/h (slips above 100%)
Climb      at least 24.3% with a passenger, up to 25 km/h (needs 22.0%)
Fuel       2.107 L/100 km, or 47.5 km/L

At full throttle
km/h  Ratio   rpm  Belt slip  Climb
   0   2.59  3800      86.9%  28.5%  clutch slipping
  25   2.03  5388      86.4%  24.3%
  50   1.20  6357      73.5%  10.3%
  75   0.87  6956      65.1%   2.1%
  90   0.73  7002      61.5%  -2.5%

On the typical rides
Ride          km/h  Ratio   rpm  Belt slip  L/100 km
to a pickup     40   1.10  4663      23.3%     1.673
with a fare     35   1.20  4444      23.5%     1.767
pulling away    20   2.07  4393      51.0%     4.126
flyover         40   1.29  5482      53.0%     3.357
main road       60   0.91  5814      38.9%     2.121
