Rollers    6 x 12 g, 72 g in all
In order   12 12 12 12 12 12
Spring     standard
Verdict    REJECTED: can't keep up a ride
Engine     at most 7451 rpm, at 84.62 km/h (limit 9000)
Belt slip  at most 91.8% of its grip, at 19.99 km/h (slips above 100%)
Climb      at least 25.9% with a passenger, up to 25 km/h (needs 22.0%)
Fuel       no figure

At full throttle
km/h  Ratio   rpm  Belt slip  Climb
   0   2.59  3800      86.9%  28.5%  clutch slipping
  45   1.35  6468      76.2%  12.9%
  90   0.78  7414      61.3%  -2.2%

On the typical rides
Ride          km/h  Ratio   rpm  Belt slip       L/100 km
to a pickup     40   1.14  4833      23.1%          1.714
with a fare     35   1.24  4609      23.3%          1.813
pulling away    20   2.17  4598      50.7%          4.223
flyover         60   1.09  6945      69.8%  can't keep up
main road       60   0.95  6039      38.4%          2.171
