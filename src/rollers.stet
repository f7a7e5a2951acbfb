// A fill is a roller in every slot of the variator, with each weight spaced evenly around it.
import ./money { Money }
import ./variator { Hundredths, SlotCount }

pub type Grams = Hundredths where 0.1 <= it <= 1000

// A set has one roller of this weight for every slot.
pub data Shelf { grams: Grams, sets: Size, price: Money? = none }

// The weight in each slot, in order around the pulley.
pub type Fill { pub readonly slots: List<Grams> }
  claim evenly_spaced(@slots)

// Each weight is there at least twice, and turning the pulley by that weight's share of a turn puts
// each of its rollers where another was.
pub spec fn evenly_spaced(slots: [Grams]) -> Bool {
  every at in 0..slots.size { is_spaced_at(slots, at) }
}

spec fn is_spaced_at(slots: [Grams], at: Int) -> Bool {
  require 0 <= at < slots.size

  alike = slots.count(grams => grams == slots[at])
  alike >= 2
    and slots.size % alike == 0
    and slots[(at + slots.size / alike) % slots.size] == slots[at]
}

// No slot is empty, and there's a set on the shelf for the roller in each.
pub spec fn is_from_stock(slots: [Grams], slot_count: Int, stock: [Shelf]) -> Bool {
  slots.size == slot_count and every grams in slots {
    any shelf in stock { shelf.grams == grams and shelf.sets >= 1 }
  }
}

// No slot is empty, and each weight is either in stock or is already fitted in that number.
pub spec fn is_at_hand(slots: [Grams], slot_count: Int, stock: [Shelf], fitted: [Grams]) -> Bool {
  slots.size == slot_count and every grams in slots {
    slots.count(each => each == grams) <= fitted.count(each => each == grams)
      or is_stocked(grams, stock)
  }
}

pub spec fn is_stocked(grams: Grams, stock: [Shelf]) -> Bool {
  any shelf in stock { shelf.grams == grams and shelf.sets >= 1 }
}

// A weight is free if a fill takes no more of it than are fitted.
pub fn is_free(grams: Grams, taken: Int, fitted: [Grams]) -> Bool {
  taken <= fitted.count(each => each == grams)
}

pub type Refusal = not_full | uneven | out_of_stock(Grams)

pub fn Fill.new(
  take slots: List<Grams>,
  slot_count: SlotCount,
  stock: [Shelf],
  fitted: [Grams] = [],
) -> Fill {
  claim succeeds == (is_at_hand(old slots, slot_count, stock, fitted) and evenly_spaced(old slots))
  claim if succeeds { result.slots == old slots }

  if slots.size != slot_count { fail Refusal.not_full }
  for at, grams in slots {
    has_set = stock.any(shelf => shelf.grams == grams and shelf.sets > 0)
    if not has_set and not is_free(grams, slots.count(each => each == grams), fitted) {
      fail Refusal.out_of_stock(grams)
    }

    if not has_even_gaps(slots, at) { fail Refusal.uneven }
  }

  Fill { slots }
}

fn has_even_gaps(slots: [Grams], at: Size) -> Bool {
  require at < slots.size

  claim result == is_spaced_at(slots, at)

  alike = slots.count(grams => grams == slots[at])
  if alike < 2 or slots.size % alike != 0 { return false }
  slots[(at + slots.size / alike) % slots.size] == slots[at]
}

// Goes around the pulley with a pattern such as 12, 14, until every slot has a roller.
pub fn Fill.repeating(
  pattern: [Grams],
  slot_count: SlotCount,
  stock: [Shelf],
  fitted: [Grams] = [],
) -> Fill {
  claim if succeeds { is_at_hand(result.slots, slot_count, stock, fitted) }
  claim if succeeds {
    weigh(result.slots) == repeated(weigh(pattern), pattern.size, slot_count)
  }

  claim if succeeds {
    every grams: Grams {
      result.slots.count(each => each == grams)
        == slot_count / pattern.size * pattern.count(each => each == grams)
    }
  }

  if pattern.is_empty() or slot_count % pattern.size != 0 { fail Refusal.not_full }
  var slots = List<Grams>()
  for done in 0..slot_count / pattern.size {
    invariant weigh(slots) == weigh(pattern) * done

    slots.extend(pattern)
  }

  Fill(slots, slot_count, stock, fitted)
}

// Rollers that are already on a scooter have to be spaced evenly too, but needn't be in stock.
pub fn Fill.fitted(pattern: [Grams], slot_count: SlotCount) -> Fill {
  claim if succeeds { result.slots.size == slot_count }

  Fill.repeating(pattern, slot_count, pattern.map(grams => Shelf { grams, sets: 1 }))
}

pub fn Fill.total_grams(self) -> Hundredths {
  claim result.units == weigh(@slots)

  @slots.sum(grams => Hundredths(grams))
}

// In hundredths of a gram.
pub spec fn weigh(slots: [Grams]) -> Int { slots.sum(grams => grams.units) }

// The total weight, if a pattern of this weight and size goes all around the pulley.
pub spec fn repeated(units: Int, size: Int, slot_count: Int) -> Int {
  opaque
  if size > 0 { units * (slot_count / size) } else { 0 }
}

// The weights that it uses, lightest first.
pub fn Fill.weights(self) -> List<Grams> { Set.of(@slots).keys().sorted() }
