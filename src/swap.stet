// Prices each choice that a rider has, and ranks those that pass by what they cost in all.
import ./drive { Drive }
import ./duty { Duty }
import ./fuel
import ./mixes
import ./money { Costs, Money }
import ./ranking { Fitted, Spring, Stock, Trial }
import ./rollers { Fill, Grams }
import ./supply { Supply }
import ./verdict { Fault }

pub data Choice {
  trial: Trial,
  is_kept: Bool,  // It keeps everything that's fitted.
  sets_to_buy: List<Grams>,
  cost: Size,  // The parts that are bought, and the labor.
  total: Int,  // The cost, and the fuel.
}

fn differs(spring: Spring, other: Spring) -> Bool {
  spring.preload_n != other.preload_n or spring.rate_n_per_mm != other.rate_n_per_mm
}

spec fn has_same_figures(spring: Spring, other: Spring) -> Bool {
  spring.preload_n == other.preload_n and spring.rate_n_per_mm == other.rate_n_per_mm
}

// A set of each weight that runs out, a spring that's new and the labor, unless nothing changes.
spec fn cost_of(fill: Fill, spring: Spring, fitted: Fitted, supply: Supply, costs: Costs) -> Int {
  has_same_spring = has_same_figures(spring, fitted.spring)
  if has_same_spring and fill.slots == fitted.fill.slots { return 0 }
  spring_price = if has_same_spring { 0 } else { spring.price else 0 }
  supply.bill(fill.slots, 1) + spring_price + costs.labor
}

spec fn is_too_dear(cost: Int, budget: Money?) -> Bool { budget is some(limit) and cost > limit }

// It pays for its own parts, labor and fuel.
spec fn is_priced(choice: Choice, fitted: Fitted, supply: Supply, costs: Costs) -> Bool {
  (slots, spring) = (choice.trial.fill.slots, choice.trial.spring)
  has_same_spring = has_same_figures(spring, fitted.spring)
  choice.is_kept == (has_same_spring and slots == fitted.fill.slots)
    and (has_same_spring or spring.price is not none)
    and supply.can_fill(slots, 1)
    and (every grams: Grams {
      choice.sets_to_buy.has(grams) == supply.runs_out(grams, slots, 1)
    })
    and choice.cost == cost_of(choice.trial.fill, spring, fitted, supply, costs)
    and choice.trial.verdict.fuel is some(used)
    and costs.is_fuel_bill(choice.total - choice.cost, used)
}

fn Choice.new(trial: Trial, fitted: Fitted, supply: Supply, costs: Costs) -> Choice {
  claim identical(result.trial, trial) and is_priced(result, fitted, supply, costs)

  is_new_spring = differs(trial.spring, fitted.spring)
  is_kept = trial.fill == fitted.fill and not is_new_spring
  spring_price = if is_new_spring {
    trial.spring.price else panic("the stock is priced")
  } else {
    0
  }

  rollers_price = supply.price(trial.fill.slots) else panic("each fill is at hand")
  cost = if is_kept { 0 } else { rollers_price + spring_price + costs.labor }
  Choice {
    trial,
    is_kept,
    sets_to_buy: supply.sets_to_buy(trial.fill.slots),
    cost,
    total: cost + costs.fuel_bill(trial.fuel()),
  }
}

// Prices the trials that pass, in `rank`'s order.
fn priced(trials: [Trial], fitted: Fitted, supply: Supply, costs: Costs) -> List<Choice> {
  claim every choice in result {
    is_priced(choice, fitted, supply, costs)
      and choice.trial.passes()
      and any trial in trials { identical(choice.trial, trial) }
  }

  claim every trial in trials {
    not trial.passes() or any choice in result { identical(choice.trial, trial) }
  }

  ranking.by_fuel(trials).map(trial => Choice(trial, fitted, supply, costs))
}

// The fitted spring, and then each stocked one that differs from it.
fn springs_to_try(stocked: [Spring], fitted: Spring) -> List<Spring> {
  claim result.size > 0 and identical(result[0], fitted)
  claim every spring in stocked {
    has_same_figures(spring, fitted) or any tried in result { identical(tried, spring) }
  }

  claim every tried in result {
    identical(tried, fitted) or any spring in stocked { identical(tried, spring) }
  }

  [fitted] + stocked.filter(spring => differs(spring, fitted))
}

spec fn has_fault(drive: Drive, duty: Duty, fill: Fill, spring: Spring) -> Bool {
  opaque
  any fault: Fault {
    verdict.is_true_of(fault, drive, duty, ranking.tune(fill, spring))
  }
}

// It holds of each of these fills with each of these springs, unless the two have a fault.
spec fn unless_faulty(
  drive: Drive,
  duty: Duty,
  fills: [Fill],
  springs: [Spring],
  holds: fn(Fill, Spring) -> Bool,
) -> Bool {
  every spring in springs {
    every fill in fills { has_fault(drive, duty, fill, spring) or holds(fill, spring) }
  }
}

spec fn has_parts(choice: Choice, fill: Fill, spring: Spring) -> Bool {
  identical(choice.trial.fill, fill) and identical(choice.trial.spring, spring)
}

// It passed, and wouldn't harm the rider. Its fuel and its reach are those of its own parts.
spec fn is_sound(trial: Trial, drive: Drive, duty: Duty) -> Bool {
  tune = ranking.tune(trial.fill, trial.spring)
  trial.passes()
    and verdict.is_harmless(drive, duty, tune)
    and trial.verdict.fuel == fuel.average(fuel.legs(drive, duty, tune))
    and ranking.knows_its_reach(trial, drive, duty)
}

// Tries each fill with each spring, and prices those that pass, in `rank`'s order.
fn passing_choices(
  drive: Drive,
  duty: Duty,
  fills: [Fill],
  springs: [Spring],
  fitted: Fitted,
  supply: Supply,
  costs: Costs,
) -> List<Choice> {
  proved require fills.has(fitted.fill)
    and springs.size > 0
    and identical(springs[0], fitted.spring)

  spec as_fitted = Trial(drive, duty, fitted.fill, fitted.spring)
  claim every choice in result {
    is_sound(choice.trial, drive, duty) and is_priced(choice, fitted, supply, costs)
  }

  claim every choice in result {
    (any fill in fills { identical(choice.trial.fill, fill) })
      and (any spring in springs { identical(choice.trial.spring, spring) })
  }

  // Whatever has no fault is a choice, at its own cost.
  claim unless_faulty(drive, duty, fills, springs, (fill, spring) => {
    any choice in result {
      has_parts(choice, fill, spring)
        and choice.cost == cost_of(fill, spring, fitted, supply, costs)
    }
  })

  // If what's fitted passes, keeping it is a choice, whose total is just its fuel.
  claim if as_fitted.passes() {
    any choice in result {
      choice.is_kept and costs.is_fuel_bill(choice.total, as_fitted.fuel())
    }
  }

  trials = ranking.try_each(drive, duty, fills, springs)

  // For the claim about faults: a trial that doesn't pass has a fault, such as its first.
  prove every trial in trials {
    trial.passes() or has_fault(drive, duty, trial.fill, trial.spring)
  } by {
    prove trial.passes()
      or verdict.is_true_of(
        trial.verdict.faults[0],
        drive,
        duty,
        ranking.tune(trial.fill, trial.spring),
      )
  }

  // For the claim about keeping: what's fitted is one of the trials.
  prove any trial in trials {
    identical(trial.fill, fitted.fill)
      and identical(trial.spring, fitted.spring)
      and identical(trial.verdict, as_fitted.verdict)
  }

  priced(trials, fitted, supply, costs)
}

// Drops the choices that are over the budget, and puts the lowest total first. On a tie, keeping
// everything wins, then the lower cost, and then the order that they came in.
fn by_total_within(choices: [Choice], budget: Money?) -> List<Choice> {
  claim every listed in result {
    not is_too_dear(listed.cost, budget) and any choice in choices { identical(listed, choice) }
  }

  claim every choice in choices {
    is_too_dear(choice.cost, budget) or any listed in result { identical(listed, choice) }
  }

  claim result.is_empty() == choices.all(choice => is_too_dear(choice.cost, budget))
  claim every i in 0..result.size {
    every j in i..result.size {
      result[i].total < result[j].total
        or (result[i].total == result[j].total and (result[i].is_kept or not result[j].is_kept))
    }
  }

  affordable = choices.filter(choice => budget is not some(limit) or choice.cost <= limit)
  affordable.sorted_by(choice => (choice.total, not choice.is_kept, choice.cost))
}

pub data Advice {
  fitted: Trial,         // Whether it passes or not.
  ranked: List<Choice>,  // The first is the one that's advised.
  cheapest: Choice?,     // Of all that pass, whatever the budget.
}

// Everything that's in stock has to have a price. With no budget, no choice is too dear.
pub fn Advice.new(
  drive: Drive,
  duty: Duty,
  stock: Stock,
  fitted: Fitted,
  costs: Costs,
  budget: Money? = none,
) -> Advice {
  spec slot_count = drive.scooter.variator.slots
  spec on_offer = Supply(stock.rollers, fitted.fill.slots)
  spec all_fills = mixes.cheapest_fills(slot_count, on_offer, fitted.fill)
  spec all_springs =
    [fitted.spring] + stock.springs.filter(spring => not has_same_figures(spring, fitted.spring))

  // What's listed wouldn't harm the rider, and is charged for in full.
  claim every choice in result.ranked {
    is_sound(choice.trial, drive, duty) and is_priced(choice, fitted, on_offer, costs)
  }

  // Its parts are either fitted or in stock.
  claim every choice in result.ranked {
    on_offer.is_at_hand(choice.trial.fill.slots, slot_count)
      and (identical(choice.trial.spring, fitted.spring)
        or any spring in stock.springs { identical(choice.trial.spring, spring) })
  }

  // The rider is never offered what they can't pay for.
  claim if budget is some(limit) {
    every choice in result.ranked { choice.cost <= limit }
  }

  // Whatever has no fault is listed, unless it's too dear.
  claim unless_faulty(drive, duty, all_fills, all_springs, (fill, spring) => {
    is_too_dear(cost_of(fill, spring, fitted, on_offer, costs), budget)
      or any choice in result.ranked { has_parts(choice, fill, spring) }
  })

  // The lowest total comes first.
  claim every i in 0..result.ranked.size {
    every j in i..result.ranked.size { result.ranked[i].total <= result.ranked[j].total }
  }

  // The cheapest is a real cure at its full price.
  claim if result.cheapest is some(choice) {
    is_sound(choice.trial, drive, duty) and is_priced(choice, fitted, on_offer, costs)
  }

  // Nothing that has no fault costs less than it.
  claim unless_faulty(drive, duty, all_fills, all_springs, (fill, spring) => {
    result.cheapest is some(choice)
      and choice.cost <= cost_of(fill, spring, fitted, on_offer, costs)
  })

  // A budget leaves the rider with no choice just when it's short of the cheapest.
  claim result.ranked.is_empty()
    == (result.cheapest is not some(choice) or is_too_dear(choice.cost, budget))

  // On any budget, a rider whose parts pass is told either to keep them, or to swap for less than
  // they'd burn.
  claim identical(result.fitted, Trial(drive, duty, fitted.fill, fitted.spring))
  claim if result.fitted.passes() {
    result.ranked.size > 0
      and (result.ranked[0].is_kept
        or result.ranked[0].total < costs.fuel_bill(result.fitted.fuel()))
  }

  supply = Supply(stock.rollers, fitted.fill.slots)
  fills = mixes.cheapest_fills(drive.scooter.variator.slots, supply, fitted.fill)
  springs = springs_to_try(stock.springs, fitted.spring)
  choices = passing_choices(drive, duty, fills, springs, fitted, supply, costs)

  // For the two claims about what has no fault: they cover only springs that were tried.
  prove every spring in all_springs {
    any tried in springs { identical(tried, spring) }
  }

  Advice {
    fitted: Trial(drive, duty, fitted.fill, fitted.spring),
    ranked: by_total_within(choices, budget),
    cheapest: choices.min_by(choice => choice.cost),
  }
}

// The trial of every choice that passed, within the budget.
pub fn Advice.trials(self) -> List<Trial> {
  claim result.size == @ranked.size
  claim every at, choice in @ranked { identical(result[at], choice.trial) }

  @ranked.map(choice => choice.trial)
}

// How much lower the first total is than that of keeping everything. It's none if what's fitted
// is rejected.
pub fn Advice.saving(self) -> Int? {
  kept = try @ranked.first_where(choice => choice.is_kept)
  kept.total - @ranked[0].total
}
