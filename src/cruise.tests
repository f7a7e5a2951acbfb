import ./reference
import ./samples

test "the cruises that it holds, and their figures, are the plain solver's" {
  scooter = samples.scooter()
  duty = Duty { ..samples.duty(), top_speed_kmh: each(45, 95) }
  tune = samples.tune(90)
  held = readings(Drive(scooter), duty, tune)
  expect held.map(reading => reading.kmh).is_sorted() and held.all(reading => reading.is_cruise)
  expect held[0].kmh == 1

  for kmh in 1..=duty.top_speed_kmh {
    found = held.filter(reading => reading.kmh == Speed(kmh))
    plain =
      [0.0, duty.passenger_kg].filter_map(kg => reference.cruise(scooter, duty, tune, kmh, kg))
    expect found.size == plain.size
    for at, forces in plain {
      // The figures are rounded up, and the gear is only found to a millionth of the travel.
      expect -0.02 < F64(found[at].rpm) - forces.rpm < 1.02
      expect -0.001 < F64(found[at].slip) - 100.0 * forces.grip_used < 0.101
    }
  }

  // Some speeds are held only without the passenger, and the fastest aren't held at all.
  if duty.top_speed_kmh == 95 {
    expect held[held.size - 2].kmh < held[held.size - 1].kmh < 95
  }
}
