// Holds a tune at each steady speed on a level road. Easing off the throttle changes the gear, so a
// cruise can be harder on the engine or the belt than full throttle is.
import ./drive { Drive, State, Tune }
import ./duty { Duty, Kmh }
import ./reading { Reading, Speed }

// Where it settles on a cruise. Claims go by these forces, before any reading is made of them.
spec fn forces(drive: Drive, tune: Tune, kmh: Kmh, carried_kg: F64) -> State {
  road_n = drive.scooter.chassis.resistance_n(F64(kmh), carried_kg, 0.0, 0.0)
  drive.settle(tune, F64(kmh), :for_thrust(road_n))
}

// The engine stays within its limit and the belt holds, or else it can't hold this speed.
pub spec fn is_safe(drive: Drive, tune: Tune, kmh: Kmh, carried_kg: F64) -> Bool {
  opaque
  state = forces(drive, tune, kmh, carried_kg)
  state.is_flat_out
    or (state.rpm <= F64(drive.scooter.engine.max_rpm) and state.grip.used * 1000.0 <= 1000.0)
}

spec fn looks_safe(reading: Reading, drive: Drive) -> Bool {
  reading.rpm <= drive.scooter.engine.max_rpm and reading.slip <= 100
}

// It's this tune's reading on a cruise that it can hold, at a whole km/h up to the top speed.
pub spec fn is_real(reading: Reading, drive: Drive, duty: Duty, tune: Tune) -> Bool {
  opaque
  kmh = reading.kmh.units / 100
  1 <= kmh <= duty.top_speed_kmh
    and (identical(read(drive, duty, tune, kmh, duty.rider_kg), some(reading))
      or identical(read(drive, duty, tune, kmh, duty.rider_kg + duty.passenger_kg), some(reading)))
}

// Returns a reading of each cruise that it can hold, alone or with the passenger, slowest first.
pub fn readings(drive: Drive, duty: Duty, tune: Tune) -> List<Reading> {
  claim if result.all(reading => looks_safe(reading, drive)) {
    every kmh in 1..=duty.top_speed_kmh {
      is_safe(drive, tune, kmh, duty.rider_kg)
        and is_safe(drive, tune, kmh, duty.rider_kg + duty.passenger_kg)
    }
  }

  claim every reading in result { is_real(reading, drive, duty, tune) }

  two_up_kg = duty.rider_kg + duty.passenger_kg
  var held = List<Reading>()
  for kmh in 1..=duty.top_speed_kmh {
    if read(drive, duty, tune, kmh, duty.rider_kg) is some(alone) { held.push(alone) }
    if read(drive, duty, tune, kmh, two_up_kg) is some(two_up) { held.push(two_up) }
  }

  held
}

// It's none if the scooter can't hold this speed.
fn read(drive: Drive, duty: Duty, tune: Tune, kmh: Kmh, carried_kg: F64) -> Reading? {
  claim if result is some(reading) { reading.kmh.units == 100 * kmh }
  claim (result is none) == forces(drive, tune, kmh, carried_kg).is_flat_out
  claim is_safe(drive, tune, kmh, carried_kg)
    or (result is some(reading) and not looks_safe(reading, drive))

  road_n = drive.scooter.chassis.resistance_n(F64(kmh), carried_kg, 0.0, 0.0)
  state = drive.settle(tune, F64(kmh), :for_thrust(road_n))
  if state.is_flat_out { return none }

  rounded = Reading(drive, duty, Speed(kmh), state)
  proof within_limit(state.rpm, rounded.rpm, drive.scooter.engine.max_rpm)
  proof within_limit(state.grip.used * 1000.0, rounded.slip.units, 1000)
  Reading { ..rounded, is_cruise: true }
}

proof fn within_limit(figure: F64, rounded_up: Int, limit: Int) {
  require F64(rounded_up) >= figure, 0 <= limit <= 100_000

  claim if rounded_up <= limit { figure <= F64(limit) }
}
