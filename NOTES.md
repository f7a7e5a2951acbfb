# Notes

## Open questions
- **What is a "full set"?** Taken as one roller for every slot of the variator, all of one weight. The stock counts sets, no slot is ever left empty, and a mix opens one set of each of its weights.
- **Is four of one weight and two of another "spaced evenly"?** Taken as no. It balances, but the four aren't equally far apart. So six slots hold 6, 3 + 3 or 2 + 2 + 2.
- **What about a combination that passes the three checks, but can't keep up one of the typical rides?** It has no fuel figure to be ranked by, and charging it for a slower ride would reward it for being weak. So it's rejected too, with that reason.
- **Does the scooter get a run at the ramp?** Taken as no. It has to pull away from rest on the ramp, and reach the speed that's stated for it.
- **Up to what speed must the engine and belt be safe?** Up to a top speed that the mechanic states, even if it takes a downhill to get there.

## Rules that must always hold
1. A combination that slips the belt, overspeeds the engine or can't climb the ramp with a passenger is never recommended.
2. No combination is rejected without a reason that's true of it.
3. Every slot has a roller that's in stock, and each weight is spaced evenly around the pulley.
4. The ranking runs from least fuel to most, and no stocked combination that would beat the first is missed.
5. At every speed, the ratio is one that the belt's length allows, and there the rollers and the rear spring balance, unless the pulley is against a stop.
6. Rounding never makes a combination look safer than it is.
