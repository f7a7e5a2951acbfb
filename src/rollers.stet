// The ways to fill a variator's slots from stock.
import ./variator { Hundredths, SlotCount }

pub type Grams = Hundredths where 0.1 <= it <= 1000

// A set has one roller of this weight for every slot.
pub data Shelf { grams: Grams, sets: Size }

// The weight in each slot, in order around the pulley.
pub type Fill { pub readonly slots: List<Grams> }
  claim evenly_spaced(@slots)

// Each weight is there at least twice, and turning the pulley by that weight's share of a turn puts
// each of its rollers where another was.
pub spec fn evenly_spaced(slots: [Grams]) -> Bool {
  every at in 0..slots.size { is_spaced_at(slots, at) }
}

spec fn is_spaced_at(slots: [Grams], at: Int) -> Bool {
  require 0 <= at < slots.size

  alike = slots.count(grams => grams == slots[at])
  alike >= 2
    and slots.size % alike == 0
    and slots[(at + slots.size / alike) % slots.size] == slots[at]
}

// No slot is empty, and there's a set on the shelf for the roller in each.
pub spec fn is_from_stock(slots: [Grams], slot_count: Int, stock: [Shelf]) -> Bool {
  slots.size == slot_count and every grams in slots {
    any shelf in stock { shelf.grams == grams and shelf.sets >= 1 }
  }
}

pub type Refusal = not_full | uneven | out_of_stock(Grams)

pub fn Fill.new(take slots: List<Grams>, slot_count: SlotCount, stock: [Shelf]) -> Fill {
  claim succeeds == (is_from_stock(old slots, slot_count, stock) and evenly_spaced(old slots))
  claim if succeeds { result.slots == old slots }

  if slots.size != slot_count { fail Refusal.not_full }
  for at, grams in slots {
    if not stock.any(shelf => shelf.grams == grams and shelf.sets > 0) {
      fail Refusal.out_of_stock(grams)
    }

    if not has_even_gaps(slots, at) { fail Refusal.uneven }
  }

  Fill { slots }
}

fn has_even_gaps(slots: [Grams], at: Size) -> Bool {
  require at < slots.size

  claim result == is_spaced_at(slots, at)

  alike = slots.count(grams => grams == slots[at])
  if alike < 2 or slots.size % alike != 0 { return false }
  slots[(at + slots.size / alike) % slots.size] == slots[at]
}

// Goes around the pulley with a pattern such as 12, 14, until every slot has a roller.
pub fn Fill.repeating(pattern: [Grams], slot_count: SlotCount, stock: [Shelf]) -> Fill {
  claim if succeeds { is_from_stock(result.slots, slot_count, stock) }

  if pattern.is_empty() or slot_count % pattern.size != 0 { fail Refusal.not_full }
  Fill(List.filled_by(slot_count, at => pattern[at % pattern.size]), slot_count, stock)
}

pub fn Fill.total_grams(self) -> Hundredths { @slots.sum(grams => Hundredths(grams)) }

// The weights that it uses, lightest first. It takes one set of each.
pub fn Fill.weights(self) -> List<Grams> { Set.of(@slots).keys().sorted() }

// Returns one fill for each total weight that up to three stocked weights can make, lightest first.
// Only the total pushes on the pulley, so fills with the same total behave alike. The one that's
// kept opens the fewest sets, and then has the closest weights.
pub fn stocked_fills(slot_count: SlotCount, stock: [Shelf]) -> List<Fill> {
  claim every fill in result { is_from_stock(fill.slots, slot_count, stock) }

  simplest_patterns(slot_count, stock).map(pattern => {
    Fill.repeating(pattern, slot_count, stock) catch _ { panic("each pattern is even and stocked") }
  })
}

fn simplest_patterns(slot_count: SlotCount, stock: [Shelf]) -> List<List<Grams>> {
  weights = Set.of(stock.filter(shelf => shelf.sets > 0).map(shelf => shelf.grams)).keys().sorted()
  var by_total = Map<Int, (Effort, List<Grams>)>()
  for_each_pattern(weights, (sets, pattern) => {
    repeats = slot_count / pattern.size
    if repeats < 2 or slot_count % pattern.size != 0 { return }

    total = pattern.sum(grams => grams.units) * repeats
    effort = (sets, spread(pattern))
    if by_total.get(total) is some((least, _)) and least <= effort { return }
    by_total[total] = (effort, copy pattern)
  })

  by_total.keys().sorted().map(total => by_total[total].1)
}

// The number of sets to open, and then the gap between the lightest roller and the heaviest.
type Effort = (Int, Int)

fn spread(pattern: [Grams]) -> Int {
  (pattern.max() else panic("it isn't empty")).units
    - (pattern.min() else panic("it isn't empty")).units
}

// Up to three weights can only be spaced evenly in these ways: one alone, halves, thirds, or a half
// and two quarters.
fn for_each_pattern(weights: [Grams], offer: fn(Int, [Grams])) {
  for i, a in weights {
    offer(1, [a])
    for j, b in weights[..i] {
      offer(2, [b, a])
      for c in weights[..j] {
        offer(3, [c, b, a])
        offer(3, [c, b, c, a])
        offer(3, [b, c, b, a])
        offer(3, [a, c, a, b])
      }
    }
  }
}
