# Notes

## Rules that must always hold
1. Nothing that `rank` ranks, `show` passes or `swap` advises or lists slips the belt, overspeeds the engine or can't climb the ramp with a passenger. The belt and the engine are safe at full throttle, on each ride and on each cruise, up to the top speed that the mechanic states, even if it takes a downhill to get there.
2. No combination is rejected without a reason that's true of it.
3. Every slot has a roller, and each weight is spaced evenly around the pulley. In `rank` each roller is in stock. In `swap` and `show` it may instead be one that's fitted, used once, and `swap` charges for every set that it takes from stock.
4. The ranking runs from least fuel to most, and no stocked combination of up to three weights that would beat the first is missed.
5. At every speed, the ratio is one that the belt's length allows, and there the rollers and the rear spring balance, unless the pulley is against a stop.
6. Rounding never makes a combination look safer than it is.
7. A combination that still gains at a top speed under 500 never passes without the warning.
8. No choice that passes, and is within any budget, has a lower Total than the one that `swap` advises, so a rider whose parts pass is never advised to lose money.
9. Nothing that `swap` advises or lists costs more than the budget, and the budget takes away only what's too dear.
10. No verdict comes from a ramp with two points under 1 mm of travel apart, or with a gap in travel that's more than twice as long as one next to it.
11. `swap` says `nothing passes.` only if nothing passes at any price, and any cheapest Cost that it names is the smallest budget that gets a swap. A cheapest swap that costs over 100,000,000, which is the largest budget, is still named, and is listed only without `--budget`.

## Other rules
### The file
- Roller weights and the ramp shape take two decimal places, grades one, and speeds none. A weight may be listed twice, but two springs can't share a name. Where the file has `fitted`, no stocked spring may be called that.
- Money is whole, from 0 to 100,000,000, and fuel costs at least 1. `km` is whole, from 1 to 1,000,000. A mistake in a price, `fitted` or `costs` stops every command that reads the file.
- `swap` needs a price even on a spring with the fitted figures. An empty shelf needs none, and its price is ignored.
- A belt that would hang slack, or couldn't shift at all, is a mistake in the file.
- If a ramp breaks both spacing rules, the message gives the one about 1 mm.

### The physics
- The shift ends at the first of the ramp's end, the front pulley's rim and the rear pulley's hub.
- The balance is searched for in 32 steps of the travel, at the ramp's corners, at the engine curve's points, and along any cliff in that curve. A balance that lies wholly between two of those is passed over.
- The clutch is behind the belt, so rollers that shift up at rest drag the engine below `clutch_rpm`.
- Below its curve, the engine's torque fades to nothing. Above it, the torque holds, with no limiter. Past either end, each turn of the engine burns what it does at that end for the same torque. So a curve that starts high can understate the climb of heavy rollers, and reject them.
- A descent that needs no throttle burns the no-load fuel flow.

### The figures
- Between whole speeds, full throttle is read at the engine curve's points in the lowest gear, where the shift snaps or goes back, where a bump or a dip in the torque briefly changes the gear, where the engine's speed could peak, and where a worse slip, a worse climb or an overspeed could hide.
- A figure that's exactly on its limit passes. km/L is rounded to the nearest. Climb stops at 100%, up or down.
- Cruises start at 1 km/h, and don't count toward climb or fuel. `show` names one only if its rounded figure is worse than all those at full throttle and on the rides. Among equal cruises, it names the slowest.
- The warning gives the first whole km/h above the top speed at which full throttle gives no more thrust than a level road takes, and 500 at most. In `rank` and `swap` that's the highest among all that passed, even those that `--top` leaves out.
- Pays back goes by the printed fuel figures, before any rounding of money. A swap that costs nothing and saves fuel pays back at 0 km.

### Ties
- Of fills with the same total weight, `rank` counts the one with the fewest weights, then the closest, and then the one whose heaviest roller is lightest. `swap` chooses among equally cheap ones in the same way.
- On equal fuel, to 0.001 L/100 km, `rank` puts the better climber first. After that it's the stock's order of springs, and then the lighter rollers.
- On equal Total, `swap` puts keeping everything first, then the lower Cost, and then `rank`'s order, with the fitted spring before the stocked ones.
