// Prices each choice that a rider has, and ranks those that pass by what they cost in all.
import ./drive { Drive }
import ./duty { Duty }
import ./money { Costs }
import ./ranking { Fitted, Spring, Stock, Trial }
import ./rollers { Grams }
import ./supply { Supply }

pub data Choice {
  trial: Trial,
  is_kept: Bool,  // It keeps everything that's fitted.
  sets_to_buy: List<Grams>,
  cost: Size,  // The parts that are bought, and the labor.
  total: Int,  // The cost, and the fuel.
}

fn differs(spring: Spring, other: Spring) -> Bool {
  spring.preload_n != other.preload_n or spring.rate_n_per_mm != other.rate_n_per_mm
}

fn Choice.new(trial: Trial, fitted: Fitted, supply: Supply, costs: Costs) -> Choice {
  is_new_spring = differs(trial.spring, fitted.spring)
  is_kept = trial.fill == fitted.fill and not is_new_spring
  spring_price = if is_new_spring {
    trial.spring.price else panic("the stock is priced")
  } else {
    0
  }

  rollers_price = supply.price(trial.fill.slots) else panic("each fill is at hand")
  cost = if is_kept { 0 } else { rollers_price + spring_price + costs.labor }
  Choice {
    trial,
    is_kept,
    sets_to_buy: supply.sets_to_buy(trial.fill.slots),
    cost,
    total: cost + costs.fuel_bill(trial.fuel()),
  }
}

// Puts the lowest total first. On a tie, keeping everything wins, then the lower cost, and after
// that the order is kept.
fn by_total(choices: [Choice]) -> List<Choice> {
  choices.sorted_by(choice => (choice.total, not choice.is_kept, choice.cost))
}

pub data Advice {
  fitted: Trial,         // Whether it passes or not.
  ranked: List<Choice>,  // The first is the one that's advised.
}

// Everything that's in stock has to have a price.
pub fn Advice.new(drive: Drive, duty: Duty, stock: Stock, fitted: Fitted, costs: Costs) -> Advice {
  supply = Supply(stock.rollers, fitted.fill.slots)
  fills = rollers.cheapest_fills(drive.scooter.variator.slots, supply, fitted.fill)
  springs = [fitted.spring] + stock.springs.filter(spring => differs(spring, fitted.spring))
  passed = ranking.rank(ranking.try_each(drive, duty, fills, springs))
  Advice {
    fitted: Trial(drive, duty, fitted.fill, fitted.spring),
    ranked: by_total(passed.map(trial => Choice(trial, fitted, supply, costs))),
  }
}

// How much lower the first total is than that of keeping everything. It's none if what's fitted
// is rejected.
pub fn Advice.saving(self) -> Int? {
  kept = try @ranked.first_where(choice => choice.is_kept)
  kept.total - @ranked[0].total
}
