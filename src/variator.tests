import ./samples

// It's 45 degrees at first, and then twice as steep.
const ramp: Ramp = Ramp([
  RampPoint { travel_mm: 0, roller_radius_mm: 30 },
  RampPoint { travel_mm: 4, roller_radius_mm: 34 },
  RampPoint { travel_mm: 8, roller_radius_mm: 36 },
])

const thousand_radians_a_second: F64 = 60_000.0 / tau

test "on a 45 degree ramp, the push is the centrifugal force" {
  // 0.06 kg, 0.031 m from the shaft
  expect ramp.force_n(1.0, 60.0, thousand_radians_a_second).is_near(1860.0, 1e-9)
  expect ramp.force_n(1.0, 60.0, thousand_radians_a_second / 2.0).is_near(465.0, 1e-9)
}

test "a steeper ramp pushes less, with no jump at a measured point" {
  expect ramp.force_n(4.0, 60.0, thousand_radians_a_second).is_near(2040.0 * 0.75, 1e-9)
  expect ramp.force_n(8.0, 60.0, thousand_radians_a_second).is_near(2160.0 * 0.5, 1e-9)
  expect ramp.max_travel_mm() == 8.0
}

type Tenths = Int where 0 <= it <= 110

test "on any ramp, the push between two travels is never under its least" (
  seed: u64,
  one: Tenths,
  other: Tenths,
) {
  drawn = Ramp(samples.rig(seed).scooter.variator.ramp_shape)
  (from, to) = (10 * min(one, other), 10 * max(one, other))
  least_n = drawn.least_force_n(F64(from) / 100.0, F64(to) / 100.0, 60.0, 6000.0)
  expect least_n > 0.0
  for hundredths in from..=to {
    expect drawn.force_n(F64(hundredths) / 100.0, 60.0, 6000.0) >= least_n
  }
}
