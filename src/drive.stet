// Balances the rollers against the rear spring, to find the gear at a road speed.
import ./belt { Belt, Friction, Grip }
import ./chassis { Chassis }
import ./engine { Engine, Torques }
import ./pulleys { Gear, Millimeters, Pulleys }
import ./variator { Ramp, Variator }

// The shift is searched in at least this many steps, and then the step with the balance is narrowed
// until it's under a millionth of the travel.
const search_steps = 32
const tolerance = 1e-6

pub type CamDegrees = F64 where 1.0 <= it <= 90.0
pub type Newtons = F64 where 1.0 <= it <= 100_000.0
pub type SpringRate = F64 where 0.0 <= it <= 10_000.0

// The slanted slots in the rear pulley, which squeeze the belt harder as the torque rises. The
// angle is from the pulley's face, so 90 degrees is a straight slot that adds nothing.
pub data TorqueCam { degrees: CamDegrees, radius_mm: Millimeters }

pub data Scooter {
  engine: Engine,
  variator: Variator,
  pulleys: Pulleys,
  belt_friction: Friction,
  torque_cam: TorqueCam,
  chassis: Chassis,
}

// The parts that a mechanic swaps. The preload is the spring's push with the rear pulley shut.
pub data Tune { roller_grams: F64, preload_n: Newtons, rate_n_per_mm: SpringRate }

fn Tune.spring_n(self, gear: Gear) -> F64 { @preload_n + @rate_n_per_mm * gear.rear_travel_mm }

pub type Throttle = full | for_thrust(newtons: F64)

// The transmission at one road speed, in one gear.
pub data State {
  gear: Gear,
  rpm: F64,
  torque_nm: F64,
  is_flat_out: Bool,  // The engine gives all that it has, which is less than was asked.
  is_clutch_slipping: Bool,
  thrust_n: F64,
  roller_force_n: F64,
  grip: Grip,
}

fn State.is_shifting_up(self) -> Bool { @roller_force_n > @grip.front_force_n }
fn State.lead(self) -> F64 { @roller_force_n / @grip.front_force_n }
fn State.surplus_n(self) -> F64 { @roller_force_n - @grip.front_force_n }

// The engine's speed in another gear, at the same road speed.
fn State.rpm_in(self, gear: Gear) -> F64 { @rpm * (gear.ratio() / @gear.ratio()) }

// A scooter, with all that doesn't depend on its tune worked out once.
pub type Drive {
  pub readonly scooter: Scooter,
  ramp: Ramp,
  belt: Belt,
  cam_n_per_nm: F64,
  gears: List<Gear>,  // From the lowest to the highest.
  sharp_rpms: List<F64>,
  torques: Torques,
}

pub fn Drive.new(scooter: Scooter) -> Drive {
  if scooter.pulleys.misfit() is some(misfit) { fail misfit }

  ramp = Ramp(scooter.variator.ramp_shape)
  max_travel_mm = min(scooter.pulleys.max_travel_mm(), ramp.max_travel_mm())
  cam = scooter.torque_cam
  Drive {
    scooter,
    ramp,
    belt: Belt(scooter.pulleys, scooter.belt_friction),
    // Half of the torque passes through the sliding face, and so through the cam.
    cam_n_per_nm: 0.5 / (cam.radius_mm / 1000.0 * cam.degrees.to_radians().tan()),
    gears: searched_travels(ramp, max_travel_mm).map(travel_mm => scooter.pulleys.gear(travel_mm)),
    sharp_rpms: scooter.engine.sharp_rpms(),
    torques: Torques(scooter.engine),
  }
}

// Equal steps alone could pass over a weak spot on the ramp, where the pulley sticks.
fn searched_travels(ramp: Ramp, max_travel_mm: F64) -> List<F64> {
  steps = List.filled_by(search_steps + 1, step => max_travel_mm * F64(step) / F64(search_steps))
  corners = ramp.corners_mm().filter(travel_mm => travel_mm < max_travel_mm)
  (steps + corners).sorted_by(travel_mm => travel_mm)
}

pub fn Drive.lowest(self) -> Gear { @gears[0] }
pub fn Drive.highest(self) -> Gear { @gears[@gears.size - 1] }

// Returns where the transmission settles. If the forces balance in several gears, that's the
// lowest, which is the one that a scooter gathering speed comes to first.
pub fn Drive.settle(self, tune: Tune, kmh: F64, throttle: Throttle) -> State {
  var low = @state(@lowest(), tune, kmh, throttle)
  if not low.is_shifting_up() { return low }

  for gear in @gears[1..] {
    high = @state(gear, tune, kmh, throttle)

    // The pulley can also stick within a step, where the engine's torque turns or changes fast.
    for rpm in reverse @sharp_between(high.rpm, low.rpm) {
      if not (rpm < low.rpm and @may_stick(low, high, rpm)) { continue }
      share = (low.rpm / rpm).ln() / (low.rpm / high.rpm).ln()
      travel_mm = low.gear.travel_mm + share * (high.gear.travel_mm - low.gear.travel_mm)
      within = @state(@scooter.pulleys.gear(travel_mm), tune, kmh, throttle)
      if not within.is_shifting_up() { return @balance(low, within, tune, kmh, throttle) }
      low = within
    }

    if not high.is_shifting_up() { return @balance(low, high, tune, kmh, throttle) }
    low = high
  }

  low
}

// Whether the torque at this speed is far enough from that in two gears to use up the rollers'
// lead. The belt's push changes about in step with the torque, so its fourth power is ample. But
// the push also falls away with the last of the belt's grip, so the grip to spare counts too.
fn Drive.may_stick(self, low: State, high: State, rpm: F64) -> Bool {
  torque_nm = @scooter.engine.full_torque_nm(rpm)
  most_nm = max(torque_nm, max(low.torque_nm, high.torque_nm))
  least_nm = min(torque_nm, min(low.torque_nm, high.torque_nm))
  if least_nm == 0.0 { return false }  // It's coasting, so the curve plays no part.

  swing = most_nm / least_nm
  most_spare = 1.0 - min(low.grip.used, high.grip.used) / swing
  least_spare = 1.0 - max(low.grip.used, high.grip.used) * swing

  // A belt that slips all the way has none to lose.
  lead = min(low.lead(), high.lead())
  if most_spare <= 0.0 { return lead <= swing.powi(4) }
  lead * least_spare <= swing.powi(4) * most_spare
}

// Narrows the step between a gear that the rollers leave and one that they don't, by the Illinois
// method. It tries where a straight line between the two ends would balance. An end that's kept
// twice running counts for half, so that both ends close in.
fn Drive.balance(
  self,
  left: State,
  held: State,
  tune: Tune,
  kmh: F64,
  throttle: Throttle,
) -> State {
  near_mm = tolerance / 2.0 * @highest().travel_mm
  var low_mm = left.gear.travel_mm, high = held
  var low_n = left.surplus_n(), high_n = held.surplus_n(), was_low: Bool? = none
  while high.gear.travel_mm - low_mm > 2.0 * near_mm {
    line_mm = low_mm + (high.gear.travel_mm - low_mm) * low_n / (low_n - high_n)
    travel_mm = line_mm.clamp(low_mm + near_mm, high.gear.travel_mm - near_mm)
    tried = @state(@scooter.pulleys.gear(travel_mm), tune, kmh, throttle)
    if tried.is_shifting_up() {
      if was_low == true { high_n /= 2.0 }
      low_mm = travel_mm
      low_n = tried.surplus_n()
    } else {
      if was_low == false { low_n /= 2.0 }
      high = tried
      high_n = tried.surplus_n()
    }

    was_low = tried.is_shifting_up()
  }

  high
}

pub data Extremes { most_rpm: F64, most_grip_used: F64, least_thrust_n: F64 }

// The worst that full throttle could give at any speed between these two states, as long as the
// gear stays between theirs. Each factor is taken from whichever end is worse for it.
pub fn Drive.extremes(self, tune: Tune, slower: State, faster: State) -> Extremes {
  is_rising = slower.gear.travel_mm <= faster.gear.travel_mm
  (low, high) = if is_rising { (slower.gear, faster.gear) } else { (faster.gear, slower.gear) }
  (least_rpm, most_rpm) = (slower.rpm_in(high), faster.rpm_in(low))
  (least_nm, most_nm) = @torques.range_nm(least_rpm, most_rpm)

  // More torque always uses more of the grip, since only the cam's part of the squeeze grows too.
  cam_n = @cam_n_per_nm * most_nm * high.rear_radius_mm / low.front_radius_mm
  pull_n = most_nm / (low.front_radius_mm / 1000.0)
  Extremes {
    most_rpm,
    most_grip_used: pull_n / @belt.max_pull_n(low, tune.spring_n(low) + cam_n),
    least_thrust_n: least_nm * @scooter.chassis.thrust_per_nm() * high.ratio(),
  }
}

// Whether full throttle takes the gear outside these two states' gears, at some speed between
// theirs. In any one gear the rollers gain on the belt as the speed rises, except where the torque
// changes fast. So each gear is only tried where the engine passes one of its sharp speeds.
pub fn Drive.strays(self, tune: Tune, slower: State, faster: State) -> Bool {
  lower = @gears[..@gears.partition_point(gear => gear.travel_mm < slower.gear.travel_mm)]
  can_fall = slower.gear != @lowest()
  can_rise = faster.gear != @highest()
  lower.any(gear => @is_ever(:held, gear, tune, slower, faster))
    or (can_fall and @is_ever(:held, slower.gear, tune, slower, faster))
    or (can_rise and @is_ever(:left, faster.gear, tune, slower, faster))
}

type Outcome = held | left

// Whether this gear is held, or left for a higher one, at a sharp speed between the two states.
fn Drive.is_ever(
  self,
  outcome: Outcome,
  gear: Gear,
  tune: Tune,
  slower: State,
  faster: State,
) -> Bool {
  @sharp_between(slower.rpm_in(gear), faster.rpm_in(gear)).any(rpm => {
    kmh = rpm / gear.ratio() / @scooter.chassis.pulley_rpm(1.0)
    @state(gear, tune, kmh, :full).is_shifting_up() == (outcome == :left)
  })
}

fn Drive.sharp_between(self, from_rpm: F64, to_rpm: F64) -> [F64] {
  above = @sharp_rpms[@sharp_rpms.partition_point(rpm => rpm <= from_rpm)..]
  above[..above.partition_point(rpm => rpm < to_rpm)]
}

// The forces with the pulleys held in this gear, whether or not they balance.
fn Drive.state(self, gear: Gear, tune: Tune, kmh: F64, throttle: Throttle) -> State {
  engine = @scooter.engine
  chassis = @scooter.chassis

  // The clutch is behind the belt, so it's the rear pulley's speed that makes it bite. Rollers that
  // shift up too early drag the engine below `clutch_rpm`.
  biting_rpm = F64(engine.clutch_rpm) * (gear.ratio() / @lowest().ratio())
  driven_rpm = chassis.pulley_rpm(kmh) * gear.ratio()
  rpm = max(driven_rpm, biting_rpm)

  thrust_per_nm = chassis.thrust_per_nm() * gear.ratio()
  full_nm = engine.full_torque_nm(rpm)
  wanted_nm = match throttle {
    :full => F64.infinity()
    :for_thrust(newtons) => max(newtons, 0.0) / thrust_per_nm  // Downhill, the brakes do the rest.
  }

  torque_nm = min(wanted_nm, full_nm)
  clamp_n = tune.spring_n(gear) + @cam_n_per_nm * torque_nm * gear.ratio()
  State {
    gear,
    rpm,
    torque_nm,
    is_flat_out: wanted_nm > full_nm,
    is_clutch_slipping: driven_rpm < biting_rpm,
    thrust_n: torque_nm * thrust_per_nm,
    roller_force_n: @ramp.force_n(gear.travel_mm, tune.roller_grams, rpm),
    grip: @belt.grip(gear, clamp_n, torque_nm / (gear.front_radius_mm / 1000.0)),
  }
}
