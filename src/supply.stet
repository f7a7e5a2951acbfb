// What rollers cost a rider, who may have some of them fitted already.
import ./money { Money }
import ./rollers { Grams, Shelf }

pub type Supply {
  pub readonly stock: List<Shelf>,
  pub readonly fitted: List<Grams>,  // The weight in each slot.
  prices: Map<Grams, Money>,
}
  claim are_lowest(@prices, @stock)

// Each weight that's in stock has a price, which is the lowest at which a set is in stock.
spec fn are_lowest(prices: Map<Grams, Money>, stock: [Shelf]) -> Bool {
  (every grams, price in prices {
    any shelf in stock {
      shelf.sets >= 1 and shelf.grams == grams and shelf.price == price
    }
  })
    and every shelf in stock {
      shelf.sets == 0
        or (prices.has(shelf.grams) and shelf.price is some(price) and prices[shelf.grams] <= price)
    }
}

pub fn Supply.new(stock: [Shelf], fitted: [Grams]) -> Supply {
  require every shelf in stock { shelf.sets == 0 or shelf.price is not none }

  claim result.stock == stock and result.fitted == fitted

  var prices = Map<Grams, Money>()
  for shelf in stock {
    if shelf.sets == 0 { continue }
    price = shelf.price else panic("it's in stock")
    if prices.get(shelf.grams) is some(lowest) and lowest <= price { continue }
    prices[shelf.grams] = price
  }

  Supply { stock, fitted, prices }
}

// The stock alone, for when prices don't matter.
pub fn Supply.unpriced(stock: [Shelf]) -> Supply {
  claim result.fitted.is_empty()
  claim every grams: Grams {
    rollers.is_stocked(grams, result.stock) == rollers.is_stocked(grams, stock)
  }

  Supply(stock.map(shelf => Shelf { ..shelf, price: 0 }), [])
}

// The weights that are in stock or fitted, lightest first.
pub fn Supply.weights(self) -> List<Grams> {
  claim every i in 0..result.size {
    every j in 0..i { result[j] < result[i] }
  }

  claim every grams: Grams {
    result.has(grams) == (rollers.is_stocked(grams, @stock) or @fitted.has(grams))
  }

  Set.of(@prices.keys() + @fitted).keys().sorted()
}

// If the pattern goes around `repeats` times, it takes more of this weight than are fitted.
pub spec fn Supply.runs_out(self, grams: Grams, pattern: [Grams], repeats: Int) -> Bool {
  repeats * pattern.count(each => each == grams) > @fitted.count(each => each == grams)
}

// There's a set in stock of each weight that runs out.
pub spec fn Supply.can_fill(self, pattern: [Grams], repeats: Int) -> Bool {
  every grams in pattern {
    not @runs_out(grams, pattern, repeats) or rollers.is_stocked(grams, @stock)
  }
}

// The price of one set of each weight that runs out.
pub spec fn Supply.bill(self, pattern: [Grams], repeats: Int) -> Int {
  claim result >= 0

  @prices.keys()
    .sum(grams => if @runs_out(grams, pattern, repeats) { @prices.get(grams) else 0 } else { 0 })
}

// The weights that aren't free, lightest first, if the pattern goes around `repeats` times.
pub fn Supply.sets_to_buy(self, pattern: [Grams], repeats: Int = 1) -> List<Grams> {
  claim every grams: Grams { result.has(grams) == @runs_out(grams, pattern, repeats) }
  claim every i in 0..result.size {
    every j in 0..i { result[j] < result[i] }
  }

  var weights = pattern.sorted()
  weights.dedup()
  prove every i in 0..weights.size {
    every j in 0..i { weights[j] < weights[i] }
  }

  prove every grams: Grams {
    weights.has(grams) or pattern.count(each => each == grams) == 0
  }

  weights.retain(grams => {
    not rollers.is_free(grams, repeats * pattern.count(each => each == grams), @fitted)
  })

  weights
}

// What those sets cost. It's none if one of them isn't in stock.
pub fn Supply.price(self, pattern: [Grams], repeats: Int = 1) -> Int? {
  claim (result is not none) == @can_fill(pattern, repeats)
  claim if result is some(price) { price == @bill(pattern, repeats) }

  sets = @sets_to_buy(pattern, repeats)
  var price = 0
  for at, grams in sets {
    invariant every done in sets[..at] { @prices.has(done) }
    invariant price
      == @prices.keys().sum(each => if sets[..at].has(each) { @prices.get(each) else 0 } else { 0 })

    price += try @prices.get(grams)
  }

  price
}

// A pattern costs what the slots that it fills do.
pub proof fn Supply.same_bill(self, pattern: [Grams], repeats: Int, slots: [Grams]) {
  require every grams: Grams {
    slots.count(each => each == grams) == repeats * pattern.count(each => each == grams)
  }

  claim @bill(slots, 1) == @bill(pattern, repeats)
}
