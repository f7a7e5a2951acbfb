const stock: List<Shelf> = [
  Shelf { grams: 10, sets: 1, price: 55 },
  Shelf { grams: 13, sets: 0 },
  Shelf { grams: 18, sets: 1, price: 80 },
  Shelf { grams: 18, sets: 2, price: 72 },
  Shelf { grams: 18, sets: 0, price: 1 },
  Shelf { grams: 18, sets: 1, price: 75 },
]

fn supply() -> Supply { Supply(stock, [10, 13, 15, 10, 13, 15]) }

test "a set costs the lowest price at which it's in stock, and is bought once" {
  expect supply().price([18], 6) == 72
  expect supply().price([18, 10, 18, 10, 18, 10]) == 55 + 72
  expect supply().sets_to_buy([18, 10, 18, 10, 18, 10]) == [10, 18]
}

test "a weight is free up to the number that are fitted" {
  expect supply().price([10, 13, 15], 2) == 0
  expect supply().price([10, 13, 18], 2) == 72
  expect supply().price([10], 6) == 55
  expect supply().price([13, 18], 3) is none
  expect supply().weights() == [10, 13, 15, 18]
}

test "a fill is refused if a weight isn't on the shelf, or if it's uneven or leaves slots over" {
  shop = Supply.unpriced([
    Shelf { grams: 12, sets: 1 },
    Shelf { grams: 14, sets: 1 },
    Shelf { grams: 15, sets: 0 },
  ])
  expect shop.fill(rollers.repeat([14, 12], 6), 6).slots == [14, 12, 14, 12, 14, 12]
  expect shop.fill(rollers.repeat([12, 13], 6), 6) fails :out_of_stock(13, 0)
  expect shop.fill(rollers.repeat([15], 6), 6) fails :out_of_stock(15, 0)
  expect shop.fill(rollers.repeat([12, 12, 14], 6), 6) fails :uneven
  expect shop.fill([12, 14, 12, 14], 6) fails :not_full(4, 6)
}
