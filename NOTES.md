# Notes

## Rules that must always hold
1. A combination that slips the belt, overspeeds the engine or can't climb the ramp with a passenger is never recommended.
2. No combination is rejected without a reason that's true of it.
3. Every slot has a roller, and each weight is spaced evenly around the pulley. In `rank` each roller is in stock. In `swap` and `show` it may instead be one that's fitted, used once.
4. The ranking runs from least fuel to most, and no stocked combination of up to three weights that would beat the first is missed.
5. At every speed, the ratio is one that the belt's length allows, and there the rollers and the rear spring balance, unless the pulley is against a stop.
6. Rounding never makes a combination look safer than it is.
7. A combination that overspeeds the engine or slips the belt while cruising on the level, at a whole km/h up to the top speed, is never recommended.
8. A combination that still gains at a top speed under 500 never passes without the warning.
9. No choice that passes, and is within any budget, has a lower Total than the one that `swap` advises, so a rider whose parts pass is never advised to lose money.
10. Whatever `swap` advises or lists passes every check that a ranked combination does.
11. Every roller in a choice is either already fitted, and used once, or comes from a stocked set that's charged for.
12. Nothing that `swap` advises or lists costs more than the budget, and the budget takes away only what's too dear.
13. No verdict comes from a ramp with two points under 1 mm of travel apart, or with a gap in travel that's more than twice as long as one next to it.
14. `swap` says `nothing passes.` only if nothing passes at any price, and any cheapest Cost that it names is the smallest budget that gets a swap. A cheapest swap that costs over 100,000,000, which is the largest budget, is still named, and is listed only without `--budget`.

## Other rules
- The engine and the belt must be safe at full throttle, on each typical ride and on each cruise, up to the top speed that the mechanic states, even if it takes a downhill to get there.
- A cruise is a steady speed on a level road, at a whole km/h from 1 to the top speed, alone or with the passenger. One that the scooter can't hold in the gear where it settles is skipped. Cruises don't count toward climb or fuel.
- `show` names a cruise only if its rounded figure is worse than all those at full throttle and on the rides. Among equal cruises, it names the slowest.
- A combination gains at a speed if full throttle there gives more thrust than a level road takes with the rider alone. The warning gives the first whole km/h above the top speed at which it no longer gains, and 500 at most. In `rank` and `swap` that's the highest among all that passed, listed or not, leaving out any choice that's over the budget.
- A full set is one roller for every slot of the variator, all of one weight. The stock counts sets, no slot is ever left empty, and a mix opens one set of each of its weights.
- Spaced evenly means that the rollers of each weight are equally far apart. So six slots hold 6, 3 + 3 or 2 + 2 + 2, and not 4 + 2.
- `rank` mixes up to three weights. So does `swap`. A variator with eight slots or more could take four, which only `show` and `fitted` accept.
- A combination that can't keep up one of the typical rides has no fuel figure to be ranked by, so it's rejected, with that reason.
- The scooter gets no run at the ramp. It has to pull away from rest there, and reach the speed that's stated for it.
- Fills with the same total weight behave alike, so `rank` tries and counts just one of them: the one that opens the fewest sets, and then has the closest weights.
- On equal fuel, to 0.001 L/100 km, the better climber comes first. After that it's the stock's order of springs, and then the lighter rollers.
- A figure that's exactly on its limit passes. Engine speed, slip and fuel are rounded up, and climb is rounded down. km/L is rounded to the nearest. Climb stops at 100%, up or down.
- Readings are taken at every whole km/h and on each ride. More are taken, down to 0.01 km/h, at the engine curve's points in the lowest gear, where the shift snaps or goes back, where a bump or a dip in the torque briefly changes the gear, where the engine's speed could peak, and where a worse slip, a worse climb or an overspeed could hide. Nothing finer than 0.01 km/h is read.
- If the forces balance in several gears, the lowest is used, as when gathering speed, on the ramp and on the rides too. It's searched for in 32 steps of the travel, at the ramp's corners, at the engine curve's points, and along any cliff in that curve. A balance that lies wholly between two of those is passed over.
- The shift ends at the first of the ramp's end, the front pulley's rim and the rear pulley's hub. A belt that would hang slack, or couldn't shift at all, is a mistake in the file.
- The clutch is behind the belt, so rollers that shift up at rest drag the engine below `clutch_rpm`.
- Below its curve, the engine's torque fades to nothing. Above it, the torque holds, with no limiter. Past either end, each turn of the engine burns what it does at that end for the same torque. So a curve that starts high can understate the climb of heavy rollers, and reject them.
- A descent that needs no throttle burns the no-load fuel flow.
- The file is JSON that may have comments, of at most 10,000,000 bytes. An unknown name is a mistake, and so is a figure outside a range that's far wider than any scooter needs. The message gives the range.
- If a ramp breaks both spacing rules, the message gives the one about 1 mm.
- Roller weights and the ramp shape take two decimal places, grades one, and speeds none. A weight may be listed twice, but two springs can't share a name. Where the file has `fitted`, no stocked spring may be called that.
- If nothing passes, `rank` lists every rejected combination without being asked.
- Money is whole, from 0 to 100,000,000, and fuel costs at least 1. `km` is whole, from 1 to 1,000,000. A mistake in a price, `fitted` or `costs` stops every command that reads the file.
- `swap` needs a price on every spring, even one with the fitted figures, and on every shelf that has a set. An empty shelf needs none, and its price is ignored.
- `swap` tries the fitted spring, and each stocked one whose preload or rate differs from it.
- A weight is free if a fill takes no more of it than are fitted. Otherwise one set is bought, at the lowest price at which it's in stock.
- Of fills with the same total weight, `swap` counts one: the fitted one, else the cheapest, then the one with the fewest weights, then the closest, and then the one whose heaviest roller is lightest.
- Cost is the parts bought, plus labor once, or 0 for keeping everything. Total adds the fuel for `km` at the printed L/100 km, rounded up to whole money.
- A budget limits Cost, and not Total. A Cost that equals it is within it. Without `--budget` there's no limit, even on a Cost above 100,000,000.
- Pays back is the first whole km at which the fuel saved, by the printed figures and before any rounding of money, covers Cost. So a swap that costs nothing and saves fuel pays back at 0 km. It's `never` if no fuel is saved, and `-` for keeping everything, or if what's fitted has no fuel figure.
- On equal Total, keeping everything comes first, then the lower Cost, and then `rank`'s order, with the fitted spring before the stocked ones.
- Without `fitted` in the file, `show` needs both `--rollers` and `--spring`.
