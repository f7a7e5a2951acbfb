// Finds how far past the stated top speed a tune can go on a level road.
import ./drive { Drive, Tune }
import ./duty { Duty, Kmh, max_kmh }

// Whether full throttle gives more thrust than a level road takes, with the rider alone.
pub fn gains(drive: Drive, duty: Duty, tune: Tune, kmh: Kmh) -> Bool {
  road_n = drive.scooter.chassis.resistance_n(F64(kmh), duty.rider_kg, 0.0, 0.0)
  drive.settle(tune, F64(kmh), :full).thrust_n > road_n
}

// Returns the first speed, from the stated top speed on, at which it no longer gains.
pub fn needed_top_speed(drive: Drive, duty: Duty, tune: Tune) -> Kmh {
  claim result >= duty.top_speed_kmh
  claim every kmh in duty.top_speed_kmh..result { gains(drive, duty, tune, kmh) }
  claim result == 500 or not gains(drive, duty, tune, result)

  for kmh in duty.top_speed_kmh..max_kmh {
    if not gains(drive, duty, tune, kmh) { return kmh }
  }

  max_kmh
}
