import ./reference
import ./samples

fn fuel_for(ride: Ride, grams: Int = 90) -> F64? {
  leg(Drive(samples.scooter()), samples.duty(), samples.tune(grams), ride).l_per_100km
}

const cruise: Ride = Ride { name: "cruise", share: 1.0, speed_kmh: 40 }

test "a ride in the lowest gear burns what a hand calculation gives" {
  // The belt runs on 46 and 119.12 mm. At 20 km/h that's 5,495 rpm, where the engine can give
  // 9.297 Nm, and burns from 0.4395 to 2.048 L/h. The road takes 43.21 N, which is 0.5087 Nm.
  l_per_h = 0.4395 + (2.048 - 0.4395) * 0.5087 / 9.297
  found = fuel_for(Ride { ..cruise, speed_kmh: 20 }, 10) else panic("it's an easy ride")
  expect found.is_near(l_per_h * 100.0 / 20.0, 0.005)
}

test "a passenger, a hill, speeding up and lighter rollers each cost fuel" {
  usual = fuel_for(cruise) else panic("it's an easy ride")
  expect fuel_for(Ride { ..cruise, load_kg: 70.0 }) is some(more) and more > usual
  expect fuel_for(Ride { ..cruise, grade_percent: 4 }) is some(more) and more > usual
  expect fuel_for(Ride { ..cruise, acceleration_m_s2: 0.5 }) is some(more) and more > usual
  expect fuel_for(cruise, 60) is some(more) and more > usual
  expect fuel_for(Ride { ..cruise, grade_percent: -20 }) is some(less) and 0.0 < less < usual
}

test "rides are averaged by distance, unless one can't be kept up" {
  var both = legs(Drive(samples.scooter()), samples.duty(), samples.tune(90))
  both[0].l_per_100km = 2.0
  both[1].l_per_100km = 3.0  // This one is three quarters of the distance.
  expect average(both) == 2.75

  both[1].l_per_100km = fuel_for(Ride { ..cruise, grade_percent: 30 })
  expect average(both) is none
}

test "rides at part throttle, partway through the shift, match the plain solver" {
  scooter = samples.scooter()
  drive = Drive(scooter)
  tune = samples.tune(each(66, 90, 108), each(200, 330))
  ride = each(
    cruise,
    Ride { ..cruise, speed_kmh: 55, load_kg: 70.0, grade_percent: 1.5 },
    Ride { ..cruise, speed_kmh: 30, load_kg: 70.0, acceleration_m_s2: 0.8 },
    Ride { ..cruise, speed_kmh: 35, grade_percent: -9 },
  )

  found = leg(drive, samples.duty(), tune, ride)
  expect drive.highest().ratio() < found.reading.ratio < drive.lowest().ratio()

  kmh = F64(ride.speed_kmh)
  plain =
    reference.settled(scooter, tune, kmh, reference.road_load_n(scooter, samples.duty(), ride))
  expect found.reading.ratio.is_near(plain.ratio, 1e-5)
  expect found.l_per_100km is some(used) and used.is_near(plain.l_per_h / kmh * 100.0, 1e-4)
}
