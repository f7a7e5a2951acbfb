# Notes

## Open questions
- **At which throttles must the engine and belt be safe?** Taken as full throttle at every speed, and the throttle that each typical ride needs. So a combination that passes can still overspeed at part throttle, where a belt that's near slipping holds a lower gear. In the example, set `belt_friction` to 0.26, the cam to 35 degrees, `max_rpm` to 7000 and the climb to 15%. Then 6 x 8 g with the soft spring passes at 6843 rpm, but runs at 7101 on a level road at 81 km/h. On 6,791 random scooters that were within both limits, this added over 10 rpm only where Belt slip was above 83%. A weak spring can also use more of the grip at part throttle, though none of those slipped. The alternative is to check every throttle, which would make `rank` slower.
- **What if the forces balance in several gears?** Taken as the lowest, as when gathering speed. That happens with a weak spot on the ramp, a jagged torque curve or a belt near slipping, and it cuts both ways. A scooter that's already in the higher gear can stay there and climb far worse than is printed, which isn't checked. And on a ride that full throttle could manage, easing off can snap it into a gear that's too high, which is rejected as "can't keep up". With the example's 34.3 mm roller radius changed to 33.3, 6 x 18 g on the 1500rpm spring climbs 21.2% at 32 km/h, and can't keep up a 16% ride there. The alternatives are to check the climb in the highest such gear, and to pass a ride that full throttle can manage.
- **What is a "full set"?** Taken as one roller for every slot of the variator, all of one weight. The stock counts sets, no slot is ever left empty, and a mix opens one set of each of its weights.
- **Is four of one weight and two of another "spaced evenly"?** Taken as no. It balances, but the four aren't equally far apart. So six slots hold 6, 3 + 3 or 2 + 2 + 2.
- **How many weights may be mixed?** `rank` tries up to three, which is every even mix for six slots. A variator with eight or more could take four, and only `show` accepts those.
- **What about a combination that passes the three checks, but can't keep up one of the typical rides?** It has no fuel figure to be ranked by, and charging it for a slower ride would reward it for being weak. So it's rejected too, with that reason.
- **Does the scooter get a run at the ramp?** Taken as no. It has to pull away from rest on the ramp, and reach the speed that's stated for it.
- **Up to what speed must the engine and belt be safe?** Up to a top speed that the mechanic states, even if it takes a downhill to get there. Nothing warns if the scooter can go faster than that. With a top speed of 60, the example's 6 x 8 g on the 2000rpm spring passes, though it overspeeds at 80 km/h, which it can reach on the level.

## Rules that must always hold
1. A combination that slips the belt, overspeeds the engine or can't climb the ramp with a passenger is never recommended.
2. No combination is rejected without a reason that's true of it.
3. Every slot has a roller that's in stock, and each weight is spaced evenly around the pulley.
4. The ranking runs from least fuel to most, and no stocked combination of up to three weights that would beat the first is missed.
5. At every speed, the ratio is one that the belt's length allows, and there the rollers and the rear spring balance, unless the pulley is against a stop.
6. Rounding never makes a combination look safer than it is.

## Other rules
- Fills with the same total weight behave alike, so `rank` tries and counts just one of them: the one that opens the fewest sets, and then has the closest weights.
- On equal fuel, to 0.001 L/100 km, the better climber comes first. After that it's the stock's order of springs, and then the lighter rollers.
- A figure that's exactly on its limit passes. Engine speed, slip and fuel are rounded up, and climb is rounded down. km/L is rounded to the nearest. Climb stops at 100%, up or down.
- Readings are taken at every whole km/h and on each ride. More are taken, down to 0.01 km/h, at the engine curve's points in the lowest gear, where the shift snaps or goes back, where a bump or a dip in the torque briefly changes the gear, where the engine's speed could peak, and where a worse slip, a worse climb or an overspeed could hide. Nothing finer than 0.01 km/h is read.
- If the forces balance in several gears, the lowest is used, as when gathering speed. It's searched for in 32 steps of the travel, at the ramp's corners, at the engine curve's points, and along any cliff in that curve. A balance that lies wholly between two of those is passed over.
- The shift ends at the first of the ramp's end, the front pulley's rim and the rear pulley's hub. A belt that would hang slack, or couldn't shift at all, is a mistake in the file.
- The clutch is behind the belt, so rollers that shift up at rest drag the engine below `clutch_rpm`.
- Below its curve, the engine's torque fades to nothing. Above it, the torque holds, with no limiter. Past either end, each turn of the engine burns what it does at that end for the same torque. So a curve that starts high can understate the climb of heavy rollers, and reject them.
- A descent that needs no throttle burns the no-load fuel flow.
- The file is JSON that may have comments. An unknown name is a mistake, and so is a figure outside a range that's far wider than any scooter needs. The message gives the range.
- Roller weights and the ramp shape take two decimal places, grades one, and speeds none. A weight may be listed twice, but two springs can't share a name.
- If nothing passes, `rank` lists every rejected combination without being asked.
