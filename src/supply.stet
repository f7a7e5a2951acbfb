// The rollers that a rider can have, from stock or because they're fitted, and what they cost.
import ./money { Money }
import ./rollers { Fill, Grams, Refusal }
import ./variator { SlotCount }

// A set has one roller of this weight for every slot.
pub data Shelf { grams: Grams, sets: Size, price: Money? = none }

pub spec fn is_stocked(grams: Grams, stock: [Shelf]) -> Bool {
  any shelf in stock { shelf.grams == grams and shelf.sets >= 1 }
}

// No slot is empty, and there's a set on the shelf for the roller in each.
pub spec fn is_from_stock(slots: [Grams], slot_count: Int, stock: [Shelf]) -> Bool {
  slots.size == slot_count and every grams in slots {
    any shelf in stock { shelf.grams == grams and shelf.sets >= 1 }
  }
}

pub type Supply {
  pub readonly stock: List<Shelf>,
  pub readonly fitted: List<Grams>,  // The weight in each slot.
  prices: Map<Grams, Money>,
}
  claim are_lowest(@prices, @stock)

// Each weight that's in stock has a price, which is the lowest at which a set is in stock.
spec fn are_lowest(prices: Map<Grams, Money>, stock: [Shelf]) -> Bool {
  (every grams, price in prices {
    any shelf in stock {
      shelf.sets >= 1 and shelf.grams == grams and shelf.price == price
    }
  })
    and every shelf in stock {
      shelf.sets == 0
        or (prices.has(shelf.grams) and shelf.price is some(price) and prices[shelf.grams] <= price)
    }
}

pub fn Supply.new(stock: [Shelf], fitted: [Grams]) -> Supply {
  require every shelf in stock { shelf.sets == 0 or shelf.price is not none }

  claim result.stock == stock and result.fitted == fitted

  var prices = Map<Grams, Money>()
  for shelf in stock {
    if shelf.sets == 0 { continue }
    price = shelf.price else panic("it's in stock")
    if prices.get(shelf.grams) is some(lowest) and lowest <= price { continue }
    prices[shelf.grams] = price
  }

  Supply { stock, fitted, prices }
}

// For when prices don't matter, and the stock needn't have any. Every set is free.
pub fn Supply.unpriced(stock: [Shelf], fitted: [Grams] = []) -> Supply {
  claim result.fitted == fitted
  claim every grams: Grams { is_stocked(grams, result.stock) == is_stocked(grams, stock) }

  Supply(stock.map(shelf => Shelf { ..shelf, price: 0 }), fitted)
}

// The weights that are in stock or fitted, lightest first.
pub fn Supply.weights(self) -> List<Grams> {
  claim every i in 0..result.size {
    every j in 0..i { result[j] < result[i] }
  }

  claim every grams: Grams {
    result.has(grams) == (is_stocked(grams, @stock) or @fitted.has(grams))
  }

  Set.of(@prices.keys() + @fitted).keys().sorted()
}

// No slot is empty, and each weight is either in stock or is already fitted in that number.
pub spec fn Supply.is_at_hand(self, slots: [Grams], slot_count: Int) -> Bool {
  slots.size == slot_count and every grams in slots {
    slots.count(each => each == grams) <= @fitted.count(each => each == grams)
      or is_stocked(grams, @stock)
  }
}

// Makes a fill of these rollers, if the rider can have them all.
pub fn Supply.fill(self, take slots: List<Grams>, slot_count: SlotCount) -> Fill {
  claim succeeds == (@is_at_hand(old slots, slot_count) and rollers.evenly_spaced(old slots))
  claim if succeeds { result.slots == old slots }

  for at, grams in slots {
    if @prices.has(grams) or @is_free(grams, slots.count(each => each == grams)) { continue }

    // The first slot that's at fault gives the reason.
    for earlier in 0..at {
      if not rollers.has_even_gaps(slots, earlier) { fail Refusal.uneven }
    }

    fail Refusal.out_of_stock(grams, @fitted.count(each => each == grams))
  }

  Fill(slots, slot_count)
}

// A weight is free if a fill takes no more of it than are fitted.
fn Supply.is_free(self, grams: Grams, taken: Int) -> Bool {
  taken <= @fitted.count(each => each == grams)
}

// If the pattern goes around `repeats` times, it takes more of this weight than are fitted.
pub spec fn Supply.runs_out(self, grams: Grams, pattern: [Grams], repeats: Int) -> Bool {
  repeats * pattern.count(each => each == grams) > @fitted.count(each => each == grams)
}

// There's a set in stock of each weight that runs out.
pub spec fn Supply.can_fill(self, pattern: [Grams], repeats: Int) -> Bool {
  every grams in pattern {
    not @runs_out(grams, pattern, repeats) or is_stocked(grams, @stock)
  }
}

// The price of one set of each weight that runs out.
pub spec fn Supply.bill(self, pattern: [Grams], repeats: Int) -> Int {
  claim result >= 0

  @prices.keys()
    .sum(grams => if @runs_out(grams, pattern, repeats) { @prices.get(grams) else 0 } else { 0 })
}

// The weights that aren't free, lightest first, if the pattern goes around `repeats` times.
pub fn Supply.sets_to_buy(self, pattern: [Grams], repeats: Int = 1) -> List<Grams> {
  claim every grams: Grams { result.has(grams) == @runs_out(grams, pattern, repeats) }
  claim every i in 0..result.size {
    every j in 0..i { result[j] < result[i] }
  }

  var weights = pattern.sorted()
  weights.dedup()
  prove every i in 0..weights.size {
    every j in 0..i { weights[j] < weights[i] }
  }

  prove every grams: Grams {
    weights.has(grams) or pattern.count(each => each == grams) == 0
  }

  weights.retain(grams => not @is_free(grams, repeats * pattern.count(each => each == grams)))
  weights
}

// What those sets cost. It's none if one of them isn't in stock.
pub fn Supply.price(self, pattern: [Grams], repeats: Int = 1) -> Int? {
  claim (result is not none) == @can_fill(pattern, repeats)
  claim if result is some(price) { price == @bill(pattern, repeats) }

  sets = @sets_to_buy(pattern, repeats)
  var price = 0
  for at, grams in sets {
    invariant every done in sets[..at] { @prices.has(done) }
    invariant price
      == @prices.keys().sum(each => if sets[..at].has(each) { @prices.get(each) else 0 } else { 0 })

    price += try @prices.get(grams)
  }

  price
}

// A pattern costs what the slots that it fills do.
pub proof fn Supply.same_bill(self, pattern: [Grams], repeats: Int, slots: [Grams]) {
  require every grams: Grams {
    slots.count(each => each == grams) == repeats * pattern.count(each => each == grams)
  }

  claim @bill(slots, 1) == @bill(pattern, repeats)
}
