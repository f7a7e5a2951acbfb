// The ways to fill a variator's slots from stock.
import ./money { Money }
import ./supply { Supply }
import ./variator { Hundredths, SlotCount }

pub type Grams = Hundredths where 0.1 <= it <= 1000

// A set has one roller of this weight for every slot.
pub data Shelf { grams: Grams, sets: Size, price: Money? = none }

// The weight in each slot, in order around the pulley.
pub type Fill { pub readonly slots: List<Grams> }
  claim evenly_spaced(@slots)

// Each weight is there at least twice, and turning the pulley by that weight's share of a turn puts
// each of its rollers where another was.
pub spec fn evenly_spaced(slots: [Grams]) -> Bool {
  every at in 0..slots.size { is_spaced_at(slots, at) }
}

spec fn is_spaced_at(slots: [Grams], at: Int) -> Bool {
  require 0 <= at < slots.size

  alike = slots.count(grams => grams == slots[at])
  alike >= 2
    and slots.size % alike == 0
    and slots[(at + slots.size / alike) % slots.size] == slots[at]
}

// No slot is empty, and there's a set on the shelf for the roller in each.
pub spec fn is_from_stock(slots: [Grams], slot_count: Int, stock: [Shelf]) -> Bool {
  slots.size == slot_count and every grams in slots {
    any shelf in stock { shelf.grams == grams and shelf.sets >= 1 }
  }
}

// No slot is empty, and each weight is either in stock or is already fitted in that number.
pub spec fn is_at_hand(slots: [Grams], slot_count: Int, stock: [Shelf], fitted: [Grams]) -> Bool {
  slots.size == slot_count and every grams in slots {
    slots.count(each => each == grams) <= fitted.count(each => each == grams)
      or any shelf in stock { shelf.grams == grams and shelf.sets >= 1 }
  }
}

// A weight is free if a fill takes no more of it than are fitted.
pub fn is_free(grams: Grams, taken: Int, fitted: [Grams]) -> Bool {
  taken <= fitted.count(each => each == grams)
}

pub type Refusal = not_full | uneven | out_of_stock(Grams)

pub fn Fill.new(
  take slots: List<Grams>,
  slot_count: SlotCount,
  stock: [Shelf],
  fitted: [Grams] = [],
) -> Fill {
  claim succeeds == (is_at_hand(old slots, slot_count, stock, fitted) and evenly_spaced(old slots))
  claim if succeeds { result.slots == old slots }

  if slots.size != slot_count { fail Refusal.not_full }
  for at, grams in slots {
    is_stocked = stock.any(shelf => shelf.grams == grams and shelf.sets > 0)
    if not is_stocked and not is_free(grams, slots.count(each => each == grams), fitted) {
      fail Refusal.out_of_stock(grams)
    }

    if not has_even_gaps(slots, at) { fail Refusal.uneven }
  }

  Fill { slots }
}

fn has_even_gaps(slots: [Grams], at: Size) -> Bool {
  require at < slots.size

  claim result == is_spaced_at(slots, at)

  alike = slots.count(grams => grams == slots[at])
  if alike < 2 or slots.size % alike != 0 { return false }
  slots[(at + slots.size / alike) % slots.size] == slots[at]
}

// Goes around the pulley with a pattern such as 12, 14, until every slot has a roller.
pub fn Fill.repeating(
  pattern: [Grams],
  slot_count: SlotCount,
  stock: [Shelf],
  fitted: [Grams] = [],
) -> Fill {
  claim if succeeds { is_at_hand(result.slots, slot_count, stock, fitted) }
  claim if succeeds {
    weigh(result.slots) == repeated(weigh(pattern), pattern.size, slot_count)
  }

  if pattern.is_empty() or slot_count % pattern.size != 0 { fail Refusal.not_full }
  var slots = List<Grams>()
  for done in 0..slot_count / pattern.size {
    invariant weigh(slots) == weigh(pattern) * done

    slots.extend(pattern)
  }

  Fill(slots, slot_count, stock, fitted)
}

// Rollers that are already on a scooter have to be spaced evenly too, but needn't be in stock.
pub fn Fill.fitted(pattern: [Grams], slot_count: SlotCount) -> Fill {
  claim if succeeds { result.slots.size == slot_count }

  Fill.repeating(pattern, slot_count, pattern.map(grams => Shelf { grams, sets: 1 }))
}

pub fn Fill.total_grams(self) -> Hundredths {
  claim result.units == weigh(@slots)

  @slots.sum(grams => Hundredths(grams))
}

// In hundredths of a gram.
pub spec fn weigh(slots: [Grams]) -> Int { slots.sum(grams => grams.units) }

// The total weight, if a pattern of this weight and size goes all around the pulley.
pub spec fn repeated(units: Int, size: Int, slot_count: Int) -> Int {
  opaque
  if size > 0 { units * (slot_count / size) } else { 0 }
}

// One of the totals is that of such a pattern, unless it can't go around at least twice.
pub spec fn covers(totals: [Int], slot_count: Int, size: Int, units: Int) -> Bool {
  size < 1
    or slot_count % size != 0
    or slot_count < 2 * size
    or totals.has(repeated(units, size, slot_count))
}

// The weights that it uses, lightest first. It takes one set of each.
pub fn Fill.weights(self) -> List<Grams> { Set.of(@slots).keys().sorted() }

// Returns one fill for each total weight that up to three stocked weights can make, lightest first.
// Only the total pushes on the pulley, so fills with the same total behave alike. The one that's
// kept opens the fewest sets, and then has the closest weights.
pub fn stocked_fills(slot_count: SlotCount, stock: [Shelf]) -> List<Fill> {
  claim every fill in result { is_from_stock(fill.slots, slot_count, stock) }

  // No total is missed, of one weight alone, halves, thirds, or a half and two quarters.
  spec stocked = stock.filter(shelf => shelf.sets > 0).map(shelf => shelf.grams)
  claim covers_mixes(result.map(fill => weigh(fill.slots)), slot_count, stocked)

  simplest_fills(slot_count, Supply.unpriced(stock))
}

// Returns one fill for each total weight that a rider can have, lightest first. It's the fitted
// one, else the cheapest, and then the simplest.
pub fn cheapest_fills(slot_count: SlotCount, stock: [Shelf], fitted: Fill) -> List<Fill> {
  others = simplest_fills(slot_count, Supply(stock, fitted.slots))
    .filter(fill => fill.total_grams() != fitted.total_grams())

  (others + [fitted]).sorted_by(fill => fill.total_grams())
}

fn simplest_fills(slot_count: SlotCount, supply: Supply) -> List<Fill> {
  by_total = simplest_patterns(slot_count, supply)
  by_total.keys().sorted().map(total => {
    Fill.repeating(by_total[total].1, slot_count, supply.stock, supply.fitted) catch _ {
      panic("each pattern is even and at hand")
    }
  })
}

proof fn still_covered(
  few: [Int],
  many: [Int],
  slot_count: Int,
  weights: [Grams],
  some_weights: [Grams],
) {
  require every total in few { many.has(total) }
  require every grams in some_weights { weights.has(grams) }
  require covers_mixes(few, slot_count, weights)
  claim covers_mixes(many, slot_count, some_weights)
}

// The totals cover each weight alone, each two of them and each three.
pub spec fn covers_mixes(totals: [Int], slot_count: Int, weights: [Grams]) -> Bool {
  every a in weights {
    covers(totals, slot_count, 1, a.units) and every b in weights {
      (a == b or covers(totals, slot_count, 2, a.units + b.units)) and every c in weights {
        a == b or b == c or a == c or covers_trio(totals, slot_count, a, b, c)
      }
    }
  }
}

// In thirds, and with each of the three in turn taking half of the slots.
pub spec fn covers_trio(totals: [Int], slot_count: Int, a: Grams, b: Grams, c: Grams) -> Bool {
  units = a.units + b.units + c.units
  covers(totals, slot_count, 3, units)
    and covers(totals, slot_count, 4, units + a.units)
    and covers(totals, slot_count, 4, units + b.units)
    and covers(totals, slot_count, 4, units + c.units)
}

// The simplest pattern that's been offered of each total weight.
type Simplest {
  slot_count: SlotCount,
  supply: Supply,
  by_total: Map<Int, (Effort, List<Grams>)> = Map(),
}
  claim every total, kept in @by_total {
    total == repeated(weigh(kept.1), kept.1.size, @slot_count)
  }

fn Simplest.offer(edit self, sets: Int, pattern: [Grams]) {
  require pattern.size > 0

  claim @slot_count == old @slot_count
  claim every total in (old @by_total).keys() { @by_total.keys().has(total) }
  claim covers(@by_total.keys(), @slot_count, pattern.size, weigh(pattern))

  repeats = @slot_count / pattern.size
  if repeats < 2 or @slot_count % pattern.size != 0 { return }

  total = pattern.sum(grams => grams.units) * repeats
  gap = spread(pattern)
  least = @by_total.get(total).map(kept => kept.0)

  // Pricing is the slow part, so it's skipped for a pattern that would lose even if it were free.
  if least is some(best) and best <= (0, sets, gap) { return }
  effort = (@supply.price(pattern, repeats) else return, sets, gap)
  if least is some(best) and best <= effort { return }
  @by_total[total] = (effort, copy pattern)
}

// The price, the number of weights, and then the gap between the lightest roller and the heaviest.
type Effort = (Int, Int, Int)

fn spread(pattern: [Grams]) -> Int {
  (pattern.max() else panic("it isn't empty")).units
    - (pattern.min() else panic("it isn't empty")).units
}

// Up to three weights can only be spaced evenly in these ways: one alone, halves, thirds, or a half
// and two quarters.
fn simplest_patterns(slot_count: SlotCount, supply: Supply) -> Map<Int, (Effort, List<Grams>)> {
  claim every total, kept in result { total == repeated(weigh(kept.1), kept.1.size, slot_count) }
  claim covers_mixes(result.keys(), slot_count, supply.weights())

  weights = supply.weights()
  var found = Simplest { slot_count, supply }
  for i, a in weights {
    invariant covers_mixes(found.by_total.keys(), slot_count, weights[..i])

    spec before = found.by_total.keys()
    found.offer(1, [a])
    for j, b in weights[..i] {
      invariant every total in before { found.by_total.keys().has(total) }
      invariant covers(found.by_total.keys(), slot_count, 1, a.units)
      invariant every x in 0..j {
        covers(found.by_total.keys(), slot_count, 2, a.units + weights[x].units)
      }

      invariant every x in 0..j {
        every y in 0..x {
          covers_trio(found.by_total.keys(), slot_count, a, weights[x], weights[y])
        }
      }

      found.offer(2, [b, a])
      found.offer_trios(a, b, weights[..j])
    }
  }

  found.by_total
}

fn Simplest.offer_trios(edit self, a: Grams, b: Grams, thirds: [Grams]) {
  claim @slot_count == old @slot_count
  claim every total in (old @by_total).keys() { @by_total.keys().has(total) }
  claim every c in thirds { covers_trio(@by_total.keys(), @slot_count, a, b, c) }

  for k, c in thirds {
    invariant every done in thirds[..k] { covers_trio(@by_total.keys(), @slot_count, a, b, done) }

    spec before = @by_total.keys()
    @offer(3, [c, b, a])
    @offer(3, [c, b, c, a])
    @offer(3, [b, c, b, a])
    @offer(3, [a, c, a, b])
    prove every total in before { @by_total.keys().has(total) }
  }
}
