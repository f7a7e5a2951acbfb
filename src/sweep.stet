// Runs a tune through the road speeds at full throttle, and takes readings.
import ./drive { Drive, State, Tune }
import ./duty { Duty, Percent }

pub type Speed = Decimal(2)  // In km/h.

// Each figure that has a limit is rounded toward breaking it, so a verdict can go by the figures
// that are printed.
pub data Reading {
  kmh: Speed,
  ratio: F64,
  is_clutch_slipping: Bool,
  rpm: Int,
  slip: Percent,   // The share of the belt's grip that's in use. Above 100, it slips.
  climb: Percent,  // The steepest grade with a passenger.
}

pub fn Reading.new(drive: Drive, duty: Duty, kmh: Speed, state: State) -> Reading {
  two_up_kg = duty.rider_kg + duty.passenger_kg
  climb = drive.scooter.chassis.steepest_percent(F64(kmh), two_up_kg, state.thrust_n)
  Reading {
    kmh,
    ratio: state.gear.ratio(),
    is_clutch_slipping: state.is_clutch_slipping,
    rpm: whole(state.rpm.ceil()),
    slip: Percent.units(whole((state.grip.used * 1000.0).ceil())),
    climb: Percent.units(whole((climb * 10.0).floor())),
  }
}

pub fn whole(rounded: F64) -> Int {
  rounded.to_int() else panic("the ranges of the inputs keep every figure within an Int")
}

// Returns readings from rest to the top speed, in order. There's one at every whole km/h, and more
// wherever a peak could hide between two of those.
pub fn full_throttle(drive: Drive, duty: Duty, tune: Tune) -> List<Reading> {
  var readings = List<Reading>()
  for kmh in planned_speeds(drive, duty) {
    next = read(drive, duty, tune, kmh)
    if readings.last() is some(last) { readings.append(between(drive, duty, tune, last, next)) }
    readings.push(next)
  }

  readings
}

fn read(drive: Drive, duty: Duty, tune: Tune, kmh: Speed) -> Reading {
  Reading(drive, duty, kmh, drive.settle(tune, F64(kmh), :full))
}

// In the lowest gear, one km/h is hundreds of rpm. So the whole speeds are joined by those at which
// the engine passes each point of its curve, where its torque may peak or dip.
fn planned_speeds(drive: Drive, duty: Duty) -> List<Speed> {
  var speeds = List.filled_by(duty.top_speed_kmh + 1, kmh => Speed(kmh))
  rpm_per_kmh = drive.scooter.chassis.pulley_rpm(1.0) * drive.lowest().ratio()
  for point in drive.scooter.engine.curve {
    kmh = Speed.units(whole((100.0 * F64(point.rpm) / rpm_per_kmh).round()))
    if kmh < Speed(duty.top_speed_kmh) { speeds.push(kmh) }
  }

  speeds.sort()
  speeds.dedup()
  speeds
}

// Halves the gap between two readings, down to 0.01 km/h, for as long as it could hide a peak.
fn between(
  drive: Drive,
  duty: Duty,
  tune: Tune,
  slower: Reading,
  faster: Reading,
) -> List<Reading> {
  if faster.kmh - slower.kmh <= 0.01 or not may_hide_peak(drive, slower, faster) { return [] }

  middle = read(drive, duty, tune, (slower.kmh + faster.kmh).div(2, :down))
  between(drive, duty, tune, slower, middle) + [middle] + between(drive, duty, tune, middle, faster)
}

// The engine's speed can peak sharply where the shift begins. On an odd ramp it can also run past
// the limit and drop back, though no further than if the slower reading's gear were held.
fn may_hide_peak(drive: Drive, slower: Reading, faster: Reading) -> Bool {
  if slower.ratio == drive.lowest().ratio() and faster.ratio < slower.ratio { return true }

  max_rpm = drive.scooter.engine.max_rpm
  held_rpm = drive.scooter.chassis.pulley_rpm(F64(faster.kmh)) * slower.ratio
  max(slower.rpm, faster.rpm) <= max_rpm and held_rpm > F64(max_rpm)
}
