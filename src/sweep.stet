// Runs a tune through the road speeds at full throttle, and takes readings.
import ./drive { Drive, State, Tune }
import ./duty { Duty, Percent }
import ./numbers { whole }
import ./reading { Reading, Speed, climb_percent, slip_percent }

// A reading, with the figures that it was rounded from.
data Probe { reading: Reading, state: State }

fn probe(drive: Drive, duty: Duty, tune: Tune, kmh: Speed) -> Probe {
  claim result.reading.kmh == kmh and identical(result.reading, read(drive, duty, tune, kmh))

  state = drive.settle(tune, F64(kmh), :full)
  Probe { reading: Reading(drive, duty, kmh, state), state }
}

// The full-throttle reading at one speed. Claims and tests use it to say what a sweep should find.
pub fn read(drive: Drive, duty: Duty, tune: Tune, kmh: Speed) -> Reading {
  Reading(drive, duty, kmh, drive.settle(tune, F64(kmh), :full))
}

// It's this tune's full-throttle reading, at a speed from rest to the top speed.
pub spec fn is_real(reading: Reading, drive: Drive, duty: Duty, tune: Tune) -> Bool {
  0 <= reading.kmh.units <= 100 * duty.top_speed_kmh
    and identical(reading, read(drive, duty, tune, reading.kmh))
}

// Returns readings from rest to the top speed, in order. There's one at every whole km/h. Each gap
// is then halved, down to 0.01 km/h, for as long as it could hide something worse.
pub fn full_throttle(drive: Drive, duty: Duty, tune: Tune) -> List<Reading> {
  claim every kmh in 0..=duty.top_speed_kmh {
    any reading in result { reading.kmh.units == 100 * kmh }
  }

  claim every reading in result { is_real(reading, drive, duty, tune) }

  var probes = planned_speeds(drive, duty).map(kmh => probe(drive, duty, tune, kmh))
  var worst = Worst {}
  for planned in probes { worst.add(duty, planned.reading) }

  var at = 1
  while at < probes.size {
    invariant every kmh in 0..=duty.top_speed_kmh {
      any taken in probes { taken.reading.kmh.units == 100 * kmh }
    }

    invariant every taken in probes { is_real(taken.reading, drive, duty, tune) }

    (from, to) = (probes[at - 1].reading.kmh, probes[at].reading.kmh)
    if to - from > 0.01 and may_hide_worse(drive, duty, tune, probes, at, worst) {
      middle = probe(drive, duty, tune, (from + to).div(2, :down))
      worst.add(duty, middle.reading)
      probes.insert(at, middle)
      at = max(at - 1, 1)  // The gap before has a new neighbor, so it gets another look.
    } else {
      at += 1
    }
  }

  probes.map(taken => taken.reading)
}

// In the lowest gear, one km/h is hundreds of rpm. So the whole speeds are joined by those at which
// the engine passes each point of its curve, where its torque may peak or dip.
fn planned_speeds(drive: Drive, duty: Duty) -> List<Speed> {
  claim every kmh in 0..=duty.top_speed_kmh {
    any speed in result { speed.units == 100 * kmh }
  }

  claim every speed in result { 0 <= speed.units <= 100 * duty.top_speed_kmh }

  var speeds = List.filled_by(duty.top_speed_kmh + 1, kmh => Speed(kmh))
  rpm_per_kmh = drive.scooter.chassis.pulley_rpm(1.0) * drive.lowest().ratio()
  for point in drive.scooter.engine.curve {
    kmh = Speed.units(whole((100.0 * F64(point.rpm) / rpm_per_kmh).round()))
    if 0 < kmh < Speed(duty.top_speed_kmh) { speeds.push(kmh) }
  }

  speeds.sort()
  speeds.dedup()
  speeds
}

// The worst figures that have been read so far. The climb only counts up to the ramp's speed.
data Worst { rpm: Int = 0, slip: Percent = 0, climb: Percent = 100 }

fn Worst.add(edit self, duty: Duty, reading: Reading) {
  @rpm = max(@rpm, reading.rpm)
  @slip = max(@slip, reading.slip)
  if reading.kmh <= Speed(duty.climb.speed_kmh) { @climb = min(@climb, reading.climb) }
}

// Looks at the gap that ends at `probes[at]`.
fn may_hide_worse(
  drive: Drive,
  duty: Duty,
  tune: Tune,
  probes: [Probe],
  at: Size,
  worst: Worst,
) -> Bool {
  (slower, faster) = (probes[at - 1], probes[at])
  if is_erratic(slower, faster) or drive.strays(tune, slower.state, faster.state) { return true }

  // If the next gap is erratic, the turn may have come in this one.
  if probes.get(at + 1) is some(next) and is_erratic(faster, next) { return true }

  could = drive.extremes(tune, slower.state, faster.state)
  if slip_percent(could.most_grip_used) > worst.slip { return true }

  kmh = faster.reading.kmh
  is_on_ramp = kmh <= Speed(duty.climb.speed_kmh)
  if is_on_ramp and climb_percent(drive, duty, kmh, could.least_thrust_n) < worst.climb {
    return true
  }

  if could.most_rpm <= F64(worst.rpm) { return false }

  max_rpm = drive.scooter.engine.max_rpm
  if max(slower.reading.rpm, faster.reading.rpm) <= max_rpm and could.most_rpm > F64(max_rpm) {
    return true
  }

  // The engine's speed is nearly level through the shift, so its bound would have all of that read
  // finely. Where the verdict isn't in doubt, it's enough to close in on each crest.
  lowest = drive.lowest().ratio()
  begins_shift = slower.reading.ratio == lowest and faster.reading.ratio < lowest
  begins_shift or is_crest(probes, at - 1) or is_crest(probes, at)
}

fn is_crest(probes: [Probe], at: Size) -> Bool {
  rpm = probes[at].state.rpm
  (at == 0 or probes[at - 1].state.rpm <= rpm)
    and (at == probes.size - 1 or probes[at + 1].state.rpm <= rpm)
}

// Whether it shifted back down, or snapped up so far that the engine slowed by more than the road
// sped up. Either way, the gear between the two can't be trusted to stay between theirs.
fn is_erratic(slower: Probe, faster: Probe) -> Bool {
  faster.reading.ratio > slower.reading.ratio
    or faster.state.rpm * F64(faster.reading.kmh) < slower.state.rpm * F64(slower.reading.kmh)
}
