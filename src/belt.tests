import math { pi }
import ./samples

// A 28 degree groove, and rubber with a friction of 0.35.
const half_groove: F64 = F64(14).to_radians()

const rubber: Belt = Belt {
  groove_friction: 0.35 / half_groove.sin(),
  wedge: 2.0 * half_groove.tan(),
}

fn gear_with(front_wrap: F64) -> Gear {
  Gear {
    travel_mm: 0.0,
    rear_travel_mm: 0.0,
    front_radius_mm: 40.0,
    rear_radius_mm: 40.0,
    front_wrap,
    rear_wrap: 2.0 * pi - front_wrap,
  }
}

// Adds up the forces that push a pulley open, a sliver of belt at a time. The tension is
// `entering_n` until the last `creep` radians, and then grows or shrinks by the capstan equation.
fn opening_force_n(wrap: F64, creep: F64, entering_n: F64, growth: F64) -> F64 {
  var total = 0.0
  for sliver in 0..20_000 {
    crept = max((F64(sliver) + 0.5) / 20_000.0 * wrap - (wrap - creep), 0.0)
    total += entering_n * (growth * crept).exp() * wrap / 20_000.0
  }

  total / (2.0 * half_groove.tan())
}

test "the front force matches the sum over slivers of belt" {
  gear = gear_with(each(2.8, pi, 3.3))
  creep: F64 = each(0.0, 0.3, 1.5, 2.7)
  growth = 0.35 / half_groove.sin()
  tight_n = 60.0 * (growth * creep).exp()
  clamp_n = opening_force_n(gear.rear_wrap, creep, 60.0, growth)
  front_n = opening_force_n(gear.front_wrap, creep, tight_n, -growth)

  grip = rubber.grip(gear, clamp_n, tight_n - 60.0)
  expect (grip.front_force_n / front_n - 1.0).abs() < 1e-6
  expect grip.used < 1.0
}

test "at one to one, the belt slips where the textbook's clamp formula says" {
  max_pull_n = 2.0 * 0.35 * 900.0 / half_groove.cos()
  expect rubber.grip(gear_with(pi), 900.0, max_pull_n).used.is_near(1.0, 1e-12)
  expect rubber.grip(gear_with(pi), 900.0, max_pull_n / 2.0).used.is_near(0.5, 1e-12)
}

test "in low gear, the belt slips when it creeps all around the front pulley" {
  gear = gear_with(2.8)
  growth = 0.35 / half_groove.sin()
  clamp_n = opening_force_n(gear.rear_wrap, 2.8, 10.0, growth)
  expect rubber.grip(gear, clamp_n, 10.0 * (growth * 2.8).expm1()).used.is_near(1.0, 1e-6)
}

test "a slipping belt pushes on the front pulley no harder for more pull" {
  gear = gear_with(each(2.8, pi, 3.3))
  slipping = rubber.grip(gear, 500.0, 1000.0)
  expect slipping.used > 1.0
  expect slipping.front_force_n == rubber.grip(gear, 500.0, 2000.0).front_force_n
}

type PercentOfGrip = Int where 0 <= it <= 130
type PercentOfTravel = Int where 0 <= it <= 100

test "no pull between two pushes harder than their most, in that gear or a lower one" (
  seed: u64,
  closed: PercentOfTravel,
  one: PercentOfGrip,
  other: PercentOfGrip,
) {
  scooter = samples.rig(seed).scooter
  drawn = Belt(scooter.pulleys, scooter.belt_friction)
  travel_mm = scooter.pulleys.max_travel_mm() * F64(closed) / 100.0
  highest = scooter.pulleys.gear(travel_mm)
  percent_n = drawn.max_pull_n(highest, 500.0) / 100.0
  (least, most) = (min(one, other), max(one, other))
  most_n = drawn.most_push_n(highest, 500.0, F64(least) * percent_n, F64(most) * percent_n)

  for tenths in 0..=10 {
    lower = scooter.pulleys.gear(travel_mm * F64(tenths) / 10.0)
    for percent in least..=most {
      expect drawn.grip(lower, 500.0, F64(percent) * percent_n).front_force_n
        <= most_n * (1.0 + 1e-7)
    }
  }

  // For a single pull, it's the push itself.
  pull_n = F64(one) * percent_n
  expect drawn.most_push_n(highest, 500.0, pull_n, pull_n)
    .is_near(drawn.grip(highest, 500.0, pull_n).front_force_n, 1e-9)
}
