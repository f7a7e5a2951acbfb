Rollers    6 x 8 g, 48 g in all
In order   8 8 8 8 8 8
Spring     soft
Verdict    passes
Engine     at most 6892 rpm, cruising at 72 km/h (limit 7000)
Belt slip  at most 97.9% of its grip, at 19.99 km/h (slips above 100%)
Climb      at least 25.6% with a passenger, up to 25 km/h (needs 15.0%)
Fuel       2.201 L/100 km, or 45.4 km/L

At full throttle
km/h  Ratio   rpm  Belt slip  Climb
   0   2.59  3800      95.5%  28.5%  clutch slipping
  30   1.74  5539      97.9%  20.0%
  60   1.00  6362      96.2%   6.5%
  72   0.87  6680      95.4%   2.9%

On the typical rides
Ride          km/h  Ratio   rpm  Belt slip  L/100 km
to a pickup     40   1.17  4946      42.3%     1.740
with a fare     35   1.27  4726      42.5%     1.845
pulling away    20   2.30  4878      71.7%     4.351
flyover         40   1.39  5881      76.8%     3.486
main road       60   0.98  6212      63.9%     2.210

Warning: checked only up to 72 km/h, but it can go faster on a level road. Raise top_speed_kmh to 84.
