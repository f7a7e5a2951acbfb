// Finds the lowest gear in which the rollers no longer outpush the belt.
part of drive

// The shift is searched in at least this many steps, and then the step with the balance is narrowed
// until it's under a millionth of the travel.
const search_steps = 32
const tolerance = 1e-6

// Equal steps alone could pass over a weak spot on the ramp, where the pulley sticks.
fn search_gears(pulleys: Pulleys, ramp: Ramp, max_travel_mm: F64) -> List<Gear> {
  steps = equal_steps(max_travel_mm, search_steps)
  corners = ramp.corners_mm().filter(travel_mm => travel_mm < max_travel_mm)
  (steps + corners).sorted_by(travel_mm => travel_mm).map(travel_mm => pulleys.gear(travel_mm))
}

// Returns where the transmission settles. If the forces balance in several gears, that's the
// lowest, which is the one that a scooter gathering speed comes to first.
pub fn Drive.settle(self, tune: Tune, kmh: F64, throttle: Throttle) -> State {
  open = @state(@lowest(), tune, kmh, throttle)
  if not open.is_shifting_up() { return open }
  @shift_past(@surely_reached(tune, open, open, throttle), tune, kmh, throttle)
}

// Finds the first balance, given a gear up to which the rollers are known to leave every one.
fn Drive.shift_past(self, sure: Gear, tune: Tune, kmh: F64, throttle: Throttle) -> State {
  next = @search_gears.partition_point(gear => gear.travel_mm <= sure.travel_mm)
  var low = @state(@search_gears[next - 1], tune, kmh, throttle)
  sure_rpm = low.rpm_in(sure)
  for gear in @search_gears[next..] {
    high = @state(gear, tune, kmh, throttle)

    // The pulley can also stick within a step, where the engine's torque turns or changes fast.
    // Each such gear is aimed at from the last, so two sure ones are tried too, to steady the aim.
    sharp = @sharp_between(high.rpm, low.rpm)
    for rpm in reverse sharp.first_items(sharp.partition_point(each => each < sure_rpm) + 2) {
      if not (rpm < low.rpm and @may_stick(low, high, rpm)) { continue }
      share = (low.rpm / rpm).ln() / (low.rpm / high.rpm).ln()
      travel_mm = low.gear.travel_mm + share * (high.gear.travel_mm - low.gear.travel_mm)
      within = @state(@scooter.pulleys.gear(travel_mm), tune, kmh, throttle)
      if not within.is_shifting_up() { return @balance(low, within, tune, kmh, throttle) }
      low = within
    }

    if not high.is_shifting_up() { return @balance(low, high, tune, kmh, throttle) }
    low = high
  }

  low
}

// Whether the torque at this speed is far enough from that in two gears to use up the rollers'
// lead. The belt's push changes about in step with the torque, so its fourth power is ample. But
// the push also falls away with the last of the belt's grip, so the grip to spare counts too.
fn Drive.may_stick(self, low: State, high: State, rpm: F64) -> Bool {
  torque_nm = @scooter.engine.full_torque_nm(rpm)
  most_nm = max(torque_nm, max(low.torque_nm, high.torque_nm))
  least_nm = min(torque_nm, min(low.torque_nm, high.torque_nm))
  if least_nm == 0.0 { return false }  // It's coasting, so the curve plays no part.

  swing = most_nm / least_nm
  most_spare = 1.0 - min(low.grip.used, high.grip.used) / swing
  least_spare = 1.0 - max(low.grip.used, high.grip.used) * swing

  // A belt that slips all the way has none to lose.
  lead = min(low.lead(), high.lead())
  if most_spare <= 0.0 { return lead <= swing.powi(4) }
  lead * least_spare <= swing.powi(4) * most_spare
}

fn State.surplus_n(self) -> F64 { @roller_force_n - @grip.front_force_n }

// Narrows the step between a gear that the rollers leave and one that they don't, by the Illinois
// method. It tries where a straight line between the two ends would balance. An end that's kept
// twice running counts for half, so that both ends close in.
fn Drive.balance(
  self,
  left: State,
  held: State,
  tune: Tune,
  kmh: F64,
  throttle: Throttle,
) -> State {
  near_mm = tolerance / 2.0 * @highest().travel_mm
  var low_mm = left.gear.travel_mm, high = held
  var low_n = left.surplus_n(), high_n = held.surplus_n(), was_low: Bool? = none
  while high.gear.travel_mm - low_mm > 2.0 * near_mm {
    line_mm = low_mm + (high.gear.travel_mm - low_mm) * low_n / (low_n - high_n)
    travel_mm = line_mm.clamp(low_mm + near_mm, high.gear.travel_mm - near_mm)
    tried = @state(@scooter.pulleys.gear(travel_mm), tune, kmh, throttle)
    if tried.is_shifting_up() {
      if was_low == true { high_n /= 2.0 }
      low_mm = travel_mm
      low_n = tried.surplus_n()
    } else {
      if was_low == false { low_n /= 2.0 }
      high = tried
      high_n = tried.surplus_n()
    }

    was_low = tried.is_shifting_up()
  }

  high
}
