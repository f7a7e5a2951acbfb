import ./money { Money }
import ./rollers { arrangements, has_equal_gaps }

fn shelves(weights: [Grams]) -> List<Shelf> { weights.map(grams => Shelf { grams, sets: 1 }) }

type SmallWeight = Int where 8 <= it <= 14
type FewSets = Int where 0 <= it <= 2

// How many weights an arrangement has, and how far apart they are.
fn effort_of(slots: [Grams]) -> (Int, Int) {
  sorted = slots.sorted()
  (Set.of(slots).size, sorted[sorted.size - 1].units - sorted[0].units)
}

fn expect_simplest_fills(slot_count: SlotCount, stock: [Shelf]) {
  in_stock = Set.of(stock.filter(shelf => shelf.sets > 0).map(shelf => shelf.grams)).keys()
  var least = Map<Int, (Int, Int)>()
  for slots in arrangements(in_stock, slot_count) {
    if not has_equal_gaps(slots) or Set.of(slots).size > 3 { continue }
    edit effort = least.get_or_insert(slots.sum(grams => grams.units), effort_of(slots))
    if effort_of(slots) < effort { effort = effort_of(slots) }
  }

  found = stocked_fills(slot_count, stock)
  expect found.map(fill => (fill.total_grams().units, effort_of(fill.slots)))
    == least.keys().sorted().map(total => (total, least[total]))
}

test "six slots get the simplest fill of each total that any even arrangement has" (
  shelves: [(SmallWeight, FewSets); 4],
) {
  expect_simplest_fills(6, shelves.map(((grams, sets)) => Shelf { grams: Grams(grams), sets }))
}

test "two to nine slots get the simplest fill of each total that any even arrangement has" {
  expect_simplest_fills(each(2..=9), shelves([13, 9, 10.25]))
}

// Each way to put up to three weights in the empty slots. The first empty slot takes each unused
// weight in turn, repeated at each gap that goes evenly around the pulley.
fn even_arrangements(slots: [Grams?], unused: [Grams], weights_left: Int = 3) -> List<List<Grams>> {
  first = slots.find_where(slot => slot is none)
    else return [slots.map(slot => slot else panic("it's filled"))]

  if weights_left == 0 { return [] }
  var found = List<List<Grams>>()
  for grams in unused {
    for gap in first + 1..slots.size {
      if slots.size % gap != 0 { continue }
      var filled = copy slots, fits = true
      for at in first..slots.size by gap {
        if filled[at] is not none { fits = false }
        filled[at] = grams
      }

      if fits {
        found.append(
          even_arrangements(filled, unused.filter(other => other != grams), weights_left - 1)
        )
      }
    }
  }

  found
}

test "no number of slots has an even arrangement of three weights that's missed" {
  weights: List<Grams> = [1, 10.01, 100]
  for slot_count in 2..=100 {
    empty: List<Grams?> = List.filled(slot_count, none)
    totals = even_arrangements(empty, weights).map(slots => slots.sum(grams => grams.units))
    expect stocked_fills(slot_count, shelves(weights)).map(fill => fill.total_grams().units)
      == Set.of(totals).keys().sorted()
  }
}

test "twelve slots take halves, thirds and quarters" {
  totals = stocked_fills(12, shelves([1, 10, 100])).map(fill => fill.total_grams())
  expect totals == [12, 66, 120, 336, 363, 444, 606, 633, 660, 1200]
}

test "a plain set is chosen over a mix of the same weight" {
  fills = stocked_fills(6, shelves([12, 10, 11]))
  expect fills.map(fill => fill.weights()) == [[10], [10, 11], [11], [11, 12], [12]]
  expect stocked_fills(6, []).is_empty()
}

// What an arrangement costs, worked out a roller at a time. Each takes a fitted roller of its
// weight while there's one left, and after that it needs a set. It's none if there's no such set.
fn price_of(slots: [Grams], stock: [Shelf], fitted: [Grams]) -> Int? {
  var left = copy fitted, bought = Map<Grams, Int>()
  for grams in slots {
    if left.find(grams) is some(at) {
      _ = left.remove(at)
    } else {
      sets = stock.filter(shelf => shelf.grams == grams and shelf.sets > 0)
      bought[grams] = try sets.filter_map(shelf => shelf.price).min()
    }
  }

  bought.values().sum()
}

type SmallPrice = Int where 0 <= it <= 3
type Slots = Int where 2 <= it <= 12

test "each total gets the cheapest fill that any even arrangement has, and then the simplest" (
  slot_count: Slots,
  drawn: [(SmallWeight, FewSets, SmallPrice); 3],
  had: [SmallWeight; 4],
) {
  set_time_limit(120s)
  stock = drawn.map(((grams, sets, price)) => Shelf { grams: Grams(grams), sets, price })
  (a, b, c, d) = (Grams(had[0]), Grams(had[1]), Grams(had[2]), Grams(had[3]))
  patterns: List<List<Grams>> = [[a], [a, b], [a, b, c], [a, b, a, c], [a, b, c, d]]
  weights = Set.of(stock.map(shelf => shelf.grams) + [a, b, c, d]).keys()
  even = even_arrangements(List.filled(slot_count, none), weights)
  for pattern in patterns {
    fitted = Fill.repeating(pattern, slot_count) catch _ { continue }
    var least = Map<Int, (Int, (Int, Int))>()
    for slots in even {
      effort = (price_of(slots, stock, fitted.slots) else continue, effort_of(slots))
      edit best = least.get_or_insert(slots.sum(grams => grams.units), effort)
      if effort < best { best = effort }
    }

    least[fitted.total_grams().units] = (0, effort_of(fitted.slots))
    found = cheapest_fills(slot_count, Supply(stock, fitted.slots), fitted)
    expect found.has(fitted)
    expect found.map(fill => fill.total_grams().units) == least.keys().sorted()
    for fill in found {
      (price, effort) = least[fill.total_grams().units]
      expect price_of(fill.slots, stock, fitted.slots) == price and effort_of(fill.slots) == effort
      expect Supply(stock, fitted.slots).price(fill.slots) == price
    }
  }
}

fn fills_for(fitted: Fill, prices: [(Grams, Money)]) -> List<Fill> {
  stock = prices.map(((grams, price)) => Shelf { grams, sets: 1, price })
  cheapest_fills(fitted.slots.size, Supply(stock, fitted.slots), fitted)
}

test "a mix is chosen over a plain set of the same weight only if it's cheaper" {
  price = each(20, 21)
  fills = fills_for(Fill.repeating([50], 4), [(10, 10), (11, price), (12, 10)])
  expect fills[2].weights() == if price == 20 { [11] } else { [10, 12] }
}

test "four fitted weights are kept as they are, though a free set has the same total" {
  fitted = Fill.repeating([10, 11, 13, 14], 8)
  fills = fills_for(fitted, [(12, 0)])
  expect fills.filter(fill => fill.total_grams() == 96) == [fitted]

  // Two of a weight are a quarter of these slots.
  expect fills[0].slots.sorted() == [10, 10, 11, 11, 12, 12, 12, 12]
}

test "of two mixes that tie in every other way, the one with the lighter heaviest roller counts" {
  fills = fills_for(Fill.repeating([50], 9), [(8, 5), (9, 5), (10, 5), (12, 5), (13, 5), (14, 5)])
  expect fills.filter(fill => fill.total_grams() == 99).map(fill => fill.weights()) == [[8, 12, 13]]
}
