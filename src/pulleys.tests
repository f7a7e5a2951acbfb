fn sample(belt_length_mm: Millimeters) -> Pulleys {
  Pulleys {
    front: Pulley { min_diameter_mm: 46.0, max_diameter_mm: 100.0 },
    rear: Pulley { min_diameter_mm: 70.0, max_diameter_mm: 122.0 },
    center_distance_mm: 250.0,
    groove_degrees: 28.0,
    belt_length_mm,
  }
}

test "a belt around two equal circles is one circumference and two center distances" {
  pulleys = sample(500.0 + 80.0 * pi)
  gear = pulleys.gear((40.0 - 23.0) * 2.0 * F64(14).to_radians().tan())
  expect gear.ratio().is_near(1.0, 1e-9)
  expect gear.front_wrap.is_near(pi, 1e-9)
  expect gear.rear_travel_mm.is_near(21.0 * 0.498656, 1e-5)
}

test "every gear matches the handbook's formula for a belt's length" {
  pulleys = sample(765.0)
  gear = pulleys.gear(pulleys.max_travel_mm() * F64(each(0..=10)) / 10.0)
  (front, rear) = (2.0 * gear.front_radius_mm, 2.0 * gear.rear_radius_mm)
  handbook = 500.0 + pi / 2.0 * (front + rear) + (rear - front).powi(2) / 1000.0
  expect (handbook - 765.0).abs() < 0.02  // The formula leaves out a term of this size.
  expect (gear.front_wrap < gear.rear_wrap) == (front < rear)
}

test "the shift ends at the front rim or the rear hub, whichever the belt reaches first" {
  long = sample(769.0)
  short = sample(750.0)
  expect long.gear(long.max_travel_mm()).front_radius_mm.is_near(50.0, 1e-9)
  expect long.gear(long.max_travel_mm()).rear_radius_mm > 35.0
  expect short.gear(short.max_travel_mm()).rear_radius_mm.is_near(35.0, 1e-9)
  expect short.gear(short.max_travel_mm()).front_radius_mm < 50.0
}

test "parts that don't fit are named" {
  expect sample(769.0).misfit() is none
  expect sample(770.0).misfit() == :belt_too_long
  expect sample(683.0).misfit() is none
  expect sample(682.0).misfit() == :belt_too_short
  expect Pulleys { ..sample(765.0), center_distance_mm: 110.0 }.misfit() == :overlap
}
