// Searches the mixes of up to three weights, for the best fill of each total weight.
import ./rollers { Fill, Grams, repeated, weigh }
import ./supply { Shelf, Supply, is_from_stock, is_stocked }
import ./variator { SlotCount }

// It goes around the pulley at least twice, and is one weight alone, halves, thirds, or a half and
// two quarters. Only the number of each weight matters, so each mix is given in just one order.
pub spec fn is_mix(pattern: [Grams], slot_count: Int) -> Bool {
  goes_around(pattern, slot_count) and match pattern {
    [_] => true
    [a, b] => a < b
    [a, b, c] => a < b < c
    [a, b, c, d] => a == c and a != b and a != d and b < d
    else => false
  }
}

spec fn goes_around(pattern: [Grams], slot_count: Int) -> Bool {
  pattern.size > 0 and slot_count % pattern.size == 0 and slot_count >= 2 * pattern.size
}

// If this is a mix that the rider can have, one of the fills weighs as much and costs no more.
pub spec fn is_matched(pattern: [Grams], fills: [Fill], slot_count: Int, supply: Supply) -> Bool {
  not is_mix(pattern, slot_count)
    or not supply.can_fill(pattern, slot_count / pattern.size)
    or any fill in fills {
      weigh(fill.slots) == repeated(weigh(pattern), pattern.size, slot_count)
        and supply.bill(fill.slots, 1) <= supply.bill(pattern, slot_count / pattern.size)
    }
}

// Returns one fill for each total weight that up to three stocked weights can make, lightest first.
// Only the total pushes on the pulley, so fills with the same total behave alike. The one that's
// kept has the fewest weights, and then the closest.
pub fn stocked_fills(slot_count: SlotCount, stock: [Shelf]) -> List<Fill> {
  claim every fill in result { is_from_stock(fill.slots, slot_count, stock) }

  // No total is missed, of one weight alone, halves, thirds, or a half and two quarters.
  claim every pattern: List<Grams> {
    if is_mix(pattern, slot_count) and pattern.all(grams => is_stocked(grams, stock)) {
      any fill in result {
        weigh(fill.slots) == repeated(weigh(pattern), pattern.size, slot_count)
      }
    }
  }

  simplest_fills(slot_count, Supply.unpriced(stock))
}

// Returns one fill for each total weight that a rider can have, lightest first. It's the fitted
// one, else the cheapest, and then the simplest.
pub fn cheapest_fills(slot_count: SlotCount, supply: Supply, fitted: Fill) -> List<Fill> {
  require fitted.slots.size == slot_count, supply.fitted == fitted.slots

  claim result.has(fitted)
  claim every fill in result { supply.is_at_hand(fill.slots, slot_count) }

  claim every pattern: List<Grams> { is_matched(pattern, result, slot_count, supply) }

  others =
    simplest_fills(slot_count, supply).filter(fill => fill.total_grams() != fitted.total_grams())

  (others + [fitted]).sorted_by(fill => fill.total_grams())
}

fn simplest_fills(slot_count: SlotCount, supply: Supply) -> List<Fill> {
  claim every fill in result { supply.is_at_hand(fill.slots, slot_count) }

  claim every pattern: List<Grams> { is_matched(pattern, result, slot_count, supply) }

  found = simplest_patterns(slot_count, supply)
  totals = found.by_total.keys().sorted()
  fills = totals.map(total => found.fill(total))
  prove every total, kept in found.by_total {
    any fill in fills {
      weigh(fill.slots) == total and supply.bill(fill.slots, 1) == kept.effort.price
    }
  }

  fills
}

// What it takes to fit a pattern. The least is the best, and the fields count in this order.
data Effort {
  price: Int,
  weight_count: Int,
  spread: Int,  // From the lightest roller to the heaviest, in hundredths of a gram.
}

Effort is Ordered

data Kept { pattern: List<Grams>, effort: Effort }

// The simplest pattern that's been offered of each total weight.
type Simplest { slot_count: SlotCount, supply: Supply, by_total: Map<Int, Kept> = Map() }
  claim every total, kept in @by_total {
    kept.pattern.size > 0
      and total == repeated(weigh(kept.pattern), kept.pattern.size, @slot_count)
      and kept.effort.price == @supply.bill(kept.pattern, @slot_count / kept.pattern.size)
  }

// It's inlined so that each call knows its pattern's size, which matters with hundreds of weights.
inline fn Simplest.offer(edit self, weight_count: Int, pattern: [Grams]) {
  require pattern.size > 0

  claim @improves(old self) and @covers(pattern)

  repeats = @slot_count / pattern.size
  if repeats < 2 or @slot_count % pattern.size != 0 { return }

  total = pattern.sum(grams => grams.units) * repeats
  if_free = Effort { price: 0, weight_count, spread: spread(pattern) }

  // Pricing is the slow part, so it's skipped for a pattern that would lose even if it were free.
  if @by_total.get(total) is some(kept) and kept.effort <= if_free { return }
  effort = Effort { ..if_free, price: @supply.price(pattern, repeats) else return }
  if @by_total.get(total) is some(kept) and kept.effort <= effort { return }
  @by_total[total] = Kept { pattern, effort }
}

fn Simplest.fill(self, total: Int) -> Fill {
  require @by_total.has(total)

  claim @supply.is_at_hand(result.slots, @slot_count)
  claim weigh(result.slots) == total
    and @supply.bill(result.slots, 1) == @by_total[total].effort.price

  pattern = @by_total[total].pattern
  fill = @supply.fill(rollers.repeat(pattern, @slot_count), @slot_count) catch _ {
    panic("each pattern is even and at hand")
  }

  proof @supply.same_bill(pattern, @slot_count / pattern.size, fill.slots)
  fill
}

fn spread(pattern: [Grams]) -> Int {
  (pattern.max() else panic("it isn't empty")).units
    - (pattern.min() else panic("it isn't empty")).units
}

// Up to three weights can only be spaced evenly in these ways: one alone, halves, thirds, or a half
// and two quarters.
fn simplest_patterns(slot_count: SlotCount, supply: Supply) -> Simplest {
  claim result.slot_count == slot_count and identical(result.supply, supply)
  claim every pattern: List<Grams> {
    if is_mix(pattern, slot_count) { result.covers(pattern) }
  }

  weights = supply.weights()
  var found = Simplest { slot_count, supply }
  for i, a in weights {
    // Each mix is offered in the turn of its heaviest weight.
    invariant every x in 0..i { found.covers_with(weights[x], weights[..x]) }

    spec before = found
    found.offer(1, [a])
    for j, b in weights[..i] {
      invariant found.improves(before)
      invariant found.covers_with(a, weights[..j])

      found.offer(2, [b, a])
      found.offer_trios(a, b, weights[..j])
    }
  }

  prove every pattern: List<Grams> {
    if is_mix(pattern, slot_count) { found.covers(pattern) }
  } by {
    mix_is_covered(found, weights, pattern)
  }

  found
}

fn Simplest.offer_trios(edit self, a: Grams, b: Grams, thirds: [Grams]) {
  claim @improves(old self)
  claim every c in thirds { @covers_trio(a, b, c) }

  for c in thirds {
    @offer(3, [c, b, a])
    @offer(3, [c, b, c, a])
    @offer(3, [b, c, b, a])
    @offer(3, [a, c, a, b])
  }
}

// It has a pattern of this one's total that costs no more, unless this one can't fill the slots.
spec fn Simplest.covers(self, pattern: [Grams]) -> Bool {
  opaque
  not goes_around(pattern, @slot_count)
    or not @supply.can_fill(pattern, @slot_count / pattern.size)
    or (@by_total.get(repeated(weigh(pattern), pattern.size, @slot_count)) is some(kept)
      and kept.effort.price <= @supply.bill(pattern, @slot_count / pattern.size))
}

// In thirds, and with each of the three in turn taking half of the slots.
spec fn Simplest.covers_trio(self, a: Grams, b: Grams, c: Grams) -> Bool {
  @covers([c, b, a]) and @covers([c, b, c, a]) and @covers([b, c, b, a]) and @covers([a, c, a, b])
}

// It covers this weight alone, and with each one or two of the lighter ones.
spec fn Simplest.covers_with(self, a: Grams, lighter: [Grams]) -> Bool {
  @covers([a]) and every j in 0..lighter.size {
    @covers([lighter[j], a]) and every k in 0..j { @covers_trio(a, lighter[j], lighter[k]) }
  }
}

spec fn Simplest.improves(self, before: Simplest) -> Bool {
  @slot_count == before.slot_count
    and identical(@supply, before.supply)
    and every pattern: List<Grams> {
      if before.covers(pattern) { @covers(pattern) }
    }
}

// The loops go by position in `weights`. Every mix that can be had is one of those that they offer.
proof fn mix_is_covered(found: Simplest, weights: [Grams], pattern: [Grams]) {
  require every i in 0..weights.size {
    every j in 0..i { weights[j] < weights[i] }
  }

  require every grams: Grams {
    weights.has(grams) == (is_stocked(grams, found.supply.stock) or found.supply.fitted.has(grams))
  }

  require every x in 0..weights.size { found.covers_with(weights[x], weights[..x]) }

  claim if is_mix(pattern, found.slot_count) { found.covers(pattern) }

  if not is_mix(pattern, found.slot_count) { return }
  repeats = found.slot_count / pattern.size
  if not found.supply.can_fill(pattern, repeats) { return }

  prove every grams in pattern { weights.has(grams) }

  match pattern {
    [a] => prove pattern == [a]
    [a, b] => prove pattern == [a, b]
    [a, b, c] => prove pattern == [a, b, c]
    [a, b, c, d] => prove pattern == [a, b, c, d]
    else => {}
  }
}
