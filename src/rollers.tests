import math { tau }

// Every way to put one of these weights in each slot.
pub fn arrangements(weights: [Grams], slot_count: Int) -> List<List<Grams>> {
  if slot_count == 0 { return [[]] }
  arrangements(weights, slot_count - 1).flat_map(start => weights.map(grams => start + [grams]))
}

// Measures the gap from each roller to the next of its weight.
pub fn has_equal_gaps(slots: [Grams]) -> Bool {
  slots.all(grams => {
    var places = List<Int>()
    for at, other in slots {
      if other == grams { places.push(at) }
    }

    places.push(places[0] + slots.size)
    places.size > 2
      and every i in 1..places.size { places[i] - places[i - 1] == places[1] - places[0] }
  })
}

test "a fill is accepted just when its gaps are equal, and then it can't shake the pulley" {
  weights: List<Grams> = [9, 10.5, 13]
  slot_count = each(2..=9)
  for slots in arrangements(weights, slot_count) {
    fill = Fill(slots, slot_count) catch :uneven {
      expect not has_equal_gaps(slots)
      continue
    }

    expect has_equal_gaps(slots)
    var x = 0.0, y = 0.0
    for at, grams in fill.slots {
      x += F64(grams) * (tau * F64(at) / F64(slot_count)).cos()
      y += F64(grams) * (tau * F64(at) / F64(slot_count)).sin()
    }

    expect x.hypot(y) < 1e-9
  }
}

test "a pattern repeats around the pulley" {
  fill = Fill.repeating([14, 12.5], 6)
  expect fill.slots == [14, 12.5, 14, 12.5, 14, 12.5]
  expect fill.total_grams() == 79.5
  expect fill.weights() == [12.5, 14]
}

test "a pattern is refused if it leaves slots over or is uneven" {
  expect Fill.repeating([], 6) fails :not_full(0, 6)
  expect Fill.repeating([12, 14, 12, 14], 6) fails :not_full(4, 6)
  expect Fill.repeating([12, 12, 14], 6) fails :uneven
  expect Fill.repeating([12, 12, 12, 14, 14, 14], 6) fails :uneven
}
