// What rollers cost a rider, who may have some of them fitted already.
import ./money { Money }
import ./rollers { Grams, Shelf }

pub type Supply {
  pub readonly stock: List<Shelf>,
  pub readonly fitted: List<Grams>,  // The weight in each slot.
  prices: Map<Grams, Money>,         // For each weight, the lowest at which a set is in stock.
}

pub fn Supply.new(stock: [Shelf], fitted: [Grams]) -> Supply {
  require every shelf in stock { shelf.sets == 0 or shelf.price is not none }

  var prices = Map<Grams, Money>()
  for shelf in stock {
    if shelf.sets == 0 { continue }
    price = shelf.price else panic("it's in stock")
    if prices.get(shelf.grams) is some(lowest) and lowest <= price { continue }
    prices[shelf.grams] = price
  }

  Supply { stock, fitted, prices }
}

// The stock alone, for when prices don't matter.
pub fn Supply.unpriced(stock: [Shelf]) -> Supply {
  Supply(stock.map(shelf => Shelf { ..shelf, price: 0 }), [])
}

// The weights that are in stock or fitted, lightest first.
pub fn Supply.weights(self) -> List<Grams> { Set.of(@prices.keys() + @fitted).keys().sorted() }

// The weights that aren't free, lightest first, if the pattern goes around `repeats` times.
pub fn Supply.sets_to_buy(self, pattern: [Grams], repeats: Int = 1) -> List<Grams> {
  var weights = pattern.sorted()
  weights.dedup()
  weights.retain(grams => {
    not rollers.is_free(grams, repeats * pattern.count(each => each == grams), @fitted)
  })

  weights
}

// What those sets cost. It's none if one of them isn't in stock.
pub fn Supply.price(self, pattern: [Grams], repeats: Int = 1) -> Int? {
  var price = 0
  for grams in @sets_to_buy(pattern, repeats) { price += try @prices.get(grams) }
  price
}
