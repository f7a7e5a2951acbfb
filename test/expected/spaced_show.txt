Rollers    6 x 8 g, 48 g in all
In order   8 8 8 8 8 8
Spring     2000rpm
Verdict    REJECTED: overspeeds the engine
Engine     at most 9261 rpm, at 41.91 km/h (limit 9000)
Belt slip  at most 74.2% of its grip, at 19.99 km/h (slips above 100%)
Climb      at least 28.2% with a passenger, up to 25 km/h (needs 22.0%)
Fuel       2.589 L/100 km, or 38.6 km/L

At full throttle
km/h  Ratio   rpm  Belt slip  Climb
   0   2.59  3800      69.1%  28.5%  clutch slipping
  30   2.26  7203      67.6%  25.0%
  60   1.37  8723      46.9%   7.2%
  90   0.87  8272      40.1%  -2.3%

On the typical rides
Ride          km/h  Ratio   rpm  Belt slip  L/100 km
to a pickup     40   1.48  6280      14.0%     2.123
with a fare     35   1.69  6267      14.2%     2.338
pulling away    20   2.36  5005      35.2%     4.408
flyover         40   1.85  7857      34.3%     4.225
main road       60   1.12  7152      24.1%     2.432
