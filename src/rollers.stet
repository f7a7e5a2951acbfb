// A fill is a roller in every slot of the variator, with each weight spaced evenly around it.
import ./numbers { Hundredths }
import ./variator { SlotCount }

pub type Grams = Hundredths where 0.1 <= it <= 1000

// The weight in each slot, in order around the pulley.
pub type Fill { pub readonly slots: List<Grams> }
  claim evenly_spaced(@slots)

// Each weight is there at least twice, and turning the pulley by that weight's share of a turn puts
// each of its rollers where another was.
pub spec fn evenly_spaced(slots: [Grams]) -> Bool {
  every at in 0..slots.size { is_spaced_at(slots, at) }
}

spec fn is_spaced_at(slots: [Grams], at: Int) -> Bool {
  require 0 <= at < slots.size

  alike = slots.count(grams => grams == slots[at])
  alike >= 2
    and slots.size % alike == 0
    and slots[(at + slots.size / alike) % slots.size] == slots[at]
}

// Why some rollers can't fill the slots.
pub type Refusal =
  | not_full(given: Int, slots: Int)
  | uneven
  | out_of_stock(grams: Grams, fitted: Int)

pub fn Refusal.message(self) -> Text {
  match self {
    :not_full(given, slots) => "{given} weights can't be repeated to fill {slots} slots"
    :uneven => "each weight must be spaced evenly around the pulley, and be there at least twice"
    :out_of_stock(
      grams, fitted,
    ) => "no set of {grams.text().without_trailing_zeros()} g rollers is in stock"
      + if fitted > 0 { ", and only {fitted} are fitted" } else { "" }
  }
}

// It doesn't ask where the rollers come from. `Supply.fill` does.
pub fn Fill.new(take slots: List<Grams>, slot_count: SlotCount) -> Fill {
  claim succeeds == ((old slots).size == slot_count and evenly_spaced(old slots))
  claim if succeeds { result.slots == old slots }

  if slots.size != slot_count { fail Refusal.not_full(slots.size, slot_count) }
  for at in 0..slots.size {
    if not has_even_gaps(slots, at) { fail Refusal.uneven }
  }

  Fill { slots }
}

pub fn has_even_gaps(slots: [Grams], at: Size) -> Bool {
  require at < slots.size

  claim result == is_spaced_at(slots, at)

  alike = slots.count(grams => grams == slots[at])
  if alike < 2 or slots.size % alike != 0 { return false }
  slots[(at + slots.size / alike) % slots.size] == slots[at]
}

// Goes around the pulley with a pattern such as 12, 14, until every slot has a roller.
pub fn repeat(pattern: [Grams], slot_count: SlotCount) -> List<Grams> {
  claim if succeeds {
    weigh(result) == repeated(weigh(pattern), pattern.size, slot_count)
  }

  claim if succeeds {
    every grams: Grams {
      result.count(each => each == grams)
        == slot_count / pattern.size * pattern.count(each => each == grams)
    }
  }

  if pattern.is_empty() or slot_count % pattern.size != 0 {
    fail Refusal.not_full(pattern.size, slot_count)
  }

  var slots = List<Grams>()
  for done in 0..slot_count / pattern.size {
    invariant weigh(slots) == weigh(pattern) * done

    slots.extend(pattern)
  }

  slots
}

pub fn Fill.repeating(pattern: [Grams], slot_count: SlotCount) -> Fill {
  claim if succeeds { result.slots.size == slot_count }

  Fill(repeat(pattern, slot_count), slot_count)
}

pub fn Fill.total_grams(self) -> Hundredths {
  claim result.units == weigh(@slots)

  @slots.sum(grams => Hundredths(grams))
}

// In hundredths of a gram.
pub spec fn weigh(slots: [Grams]) -> Int { slots.sum(grams => grams.units) }

// The total weight, if a pattern of this weight and size goes all around the pulley.
pub spec fn repeated(units: Int, size: Int, slot_count: Int) -> Int {
  opaque
  if size > 0 { units * (slot_count / size) } else { 0 }
}

// The weights that it uses, lightest first.
pub fn Fill.weights(self) -> List<Grams> { Set.of(@slots).keys().sorted() }
