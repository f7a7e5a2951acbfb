import ./drive { Tune }
import ./rollers { Fill }
import ./samples
import ./supply { Shelf }
import ./verdict

fn spring(name: Str, preload_n: Int, price: Int?) -> Spring {
  Spring { name, preload_n: F64(preload_n), rate_n_per_mm: 8.0, price }
}

fn fitted_with(pattern: [Grams], preload_n: Int) -> Fitted {
  Fitted { fill: Fill.repeating(pattern, 6), spring: spring("fitted", preload_n, none) }
}

fn advise(stock: Stock, fitted: Fitted, costs: Costs, budget: Money? = none) -> Advice {
  Advice(Drive(samples.scooter()), samples.duty(), stock, fitted, costs, budget)
}

fn describe(choice: Choice) -> Text {
  "{choice.trial.fill.total_grams().units / 100} {choice.trial.spring.name} {choice.cost}"
}

// Over 1 km at this price, every fuel bill is rounded up to 1.
const next_to_nothing = Costs { fuel_per_l: 1, labor: 0, km: 1 }

test "on equal totals, keeping everything is first, and then the order is rank's" {
  stock = Stock {
    rollers: [Shelf { grams: 16, sets: 1, price: 0 }],
    springs: [spring("b", 450, 0), spring("a", 450, 0), spring("same", 330, 0)],
  }

  advice = advise(stock, fitted_with([12], 330), next_to_nothing)
  expect advice.saving() == 0
  expect advice.ranked.map(choice => describe(choice)) == [
    "72 fitted 0",
    "96 fitted 0",
    "84 fitted 0",
    "96 b 0",
    "96 a 0",
    "84 b 0",
    "84 a 0",
    "72 b 0",
    "72 a 0",
  ]
}

test "a budget takes in a cost that equals it, with the labor and the spring but not the fuel" {
  stock = Stock {
    rollers: [Shelf { grams: 16, sets: 1, price: 200 }],
    springs: [spring("stiff", 450, 30)],
  }

  costs = Costs { fuel_per_l: 10_000, labor: 4, km: 20_000 }
  (budget, count) = each((0, 1), (33, 1), (34, 2), (203, 2), (204, 4), (233, 4), (234, 6))
  ranked = advise(stock, fitted_with([12], 330), costs, budget).ranked
  expect ranked.map(choice => choice.cost).sorted() == [0, 34, 204, 204, 234, 234][..count]
}

test "with no budget, a choice may cost more than the largest budget" {
  stock = Stock {
    rollers: [Shelf { grams: 16, sets: 1, price: 100_000_000 }],
    springs: [spring("same", 330, 0)],
  }

  costs = Costs { ..next_to_nothing, labor: 1 }
  expect advise(stock, fitted_with([12], 330), costs).ranked.map(choice => choice.cost)
    == [0, 100_000_001, 100_000_001]
  expect advise(stock, fitted_with([12], 330), costs, 100_000_000).ranked.size == 1
}

type Weight = Int where 9 <= it <= 18
type FewSets = Int where 0 <= it <= 2
type Price = Int where 0 <= it <= 3   // In thousands, so that totals often tie.
type Budget = Int where 0 <= it <= 8  // In thousands too, so that a cost often equals it.
type Stiffness = Int where 0 <= it <= 3
type FewWeights = Int where 1 <= it <= 3
type Distance = Int where 1 <= it <= 50

fn preload_n(stiffness: Stiffness) -> Int { 90 + 120 * stiffness }

// One line of the plain model's answer, with its fields in the order that ranks it.
data Line {
  total: Int,
  is_swap: Bool,
  cost: Int,
  fuel: Int,
  steepness: Int,  // The climb, negated.
  spring_at: Int,
  grams: Int,
}

Line is Ordered

// The least that the sets cost for each total weight, of all the ways to fill six slots evenly.
fn plain_prices(shelves: [Shelf], fitted: [Grams]) -> Map<Int, Int> {
  weights = shelves.map(shelf => shelf.grams) + fitted
  var least = Map<Int, Int>()
  for a in weights {
    for b in weights {
      for c in weights {
        if c != b and (a == b or a == c) { continue }  // It would be 4 + 2.
        slots: List<Grams> = if c == b { [a, b, a, b, a, b] } else { [a, b, c, a, b, c] }
        prices = Set.of(slots).keys().map(grams => {
          if slots.count(each => each == grams) <= fitted.count(each => each == grams) { return 0 }
          shelves
            .filter(shelf => shelf.grams == grams and shelf.sets > 0)
            .filter_map(shelf => shelf.price)
            .min()
        })

        if prices.any(price => price is none) { continue }
        price = prices.filter_map(each => each).sum()
        edit lowest = least.get_or_insert(slots.sum(grams => grams.units) / 100, price)
        lowest = min(lowest, price)
      }
    }
  }

  least
}

// Prices every choice and sorts them, as README.md and NOTES.md say that `swap` does, but with no
// search. It shares only the verdict with the program.
fn plain_advice(springs: [Spring], shelves: [Shelf], fitted: [Grams], costs: Costs) -> List<Line> {
  drive = Drive(samples.scooter())
  var lines = List<Line>()
  for spring_at, tried in springs {
    if spring_at > 0 and tried.preload_n == springs[0].preload_n { continue }
    for grams, price in plain_prices(shelves, fitted) {
      tune = Tune { ..samples.tune(grams), preload_n: tried.preload_n }
      found = verdict.try_out(drive, samples.duty(), tune)
      if not found.faults.is_empty() { continue }

      fuel = (found.fuel else panic("it passed")).units
      is_swap = spring_at > 0 or 100 * grams != fitted.sum(each => each.units)
      cost = if is_swap { price + (tried.price else 0) + costs.labor } else { 0 }
      total = cost + (fuel * costs.km * costs.fuel_per_l + 99_999) / 100_000
      steepness = -found.least_climb.climb.units
      lines.push(Line { total, is_swap, cost, fuel, steepness, spring_at, grams })
    }
  }

  lines.sorted()
}

fn expect_lines(advice: Advice, lines: [Line], springs: [Spring]) {
  expect advice.ranked.map(choice => (describe(choice), choice.total, choice.is_kept))
    == lines.map(line => {
      ("{line.grams} {springs[line.spring_at].name} {line.cost}", line.total, not line.is_swap)
    })

  kept = lines.first_where(line => not line.is_swap)
  expect advice.fitted.passes() == (kept is not none)
  expect advice.saving() == kept.map(line => line.total - lines[0].total)
}

test "the choices, their money and their order are those of a plain model, with a budget and without" (
  drawn: [(Weight, Price); 2],
  spare: (Weight, FewSets, Price),
  stocked: [(Stiffness, Price); 2],
  had: ([Weight; 3], FewWeights, Stiffness),
  labor: Price,
  distance: Distance,
  budget: Budget,
) {
  set_time_limit(120s)
  shelves = drawn.map(((grams, price)) => Shelf {
    grams: Grams(grams),
    sets: 1,
    price: 1000 * price,
  }) + [Shelf { grams: Grams(spare.0), sets: spare.1, price: 1000 * spare.2 }]

  springs = List.filled_by(2, at => spring("s{at}", preload_n(stocked[at].0), 1000 * stocked[at].1))
  weights = Set.of(had.0[..had.1]).keys().map(grams => Grams(grams))
  fitted = fitted_with(weights, preload_n(had.2))
  costs = Costs { fuel_per_l: 10_000, labor: 1000 * labor, km: 200 * distance }

  stock = Stock { rollers: shelves, springs }
  all_springs = [fitted.spring] + springs
  lines = plain_advice(all_springs, shelves, fitted.fill.slots, costs)
  expect_lines(advise(stock, fitted, costs), lines, all_springs)

  within = lines.filter(line => line.cost <= 1000 * budget)
  expect_lines(advise(stock, fitted, costs, 1000 * budget), within, all_springs)
}
