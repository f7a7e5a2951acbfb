// Balances the rollers against the rear spring, to find the gear at a road speed.
import ./belt { Belt, Friction, Grip }
import ./chassis { Chassis }
import ./engine { Engine, Torques }
import ./pulleys { Gear, Millimeters, Pulleys }
import ./spans { Spans }
import ./variator { Ramp, Variator }

// The shift is searched in at least this many steps, and then the step with the balance is narrowed
// until it's under a millionth of the travel.
const search_steps = 32
const tolerance = 1e-6

// A lead that's above this is beyond any error in working out the forces.
const sure_lead = 1.000001

pub type CamDegrees = F64 where 1.0 <= it <= 90.0
pub type Newtons = F64 where 1.0 <= it <= 100_000.0
pub type SpringRate = F64 where 0.0 <= it <= 10_000.0

// The slanted slots in the rear pulley, which squeeze the belt harder as the torque rises. The
// angle is from the pulley's face, so 90 degrees is a straight slot that adds nothing.
pub data TorqueCam { degrees: CamDegrees, radius_mm: Millimeters }

pub data Scooter {
  engine: Engine,
  variator: Variator,
  pulleys: Pulleys,
  belt_friction: Friction,
  torque_cam: TorqueCam,
  chassis: Chassis,
}

// The parts that a mechanic swaps. The preload is the spring's push with the rear pulley shut.
pub data Tune { roller_grams: F64, preload_n: Newtons, rate_n_per_mm: SpringRate }

fn Tune.spring_n(self, gear: Gear) -> F64 { @preload_n + @rate_n_per_mm * gear.rear_travel_mm }

pub type Throttle = full | for_thrust(newtons: F64)

fn Throttle.wanted_nm(self, thrust_per_nm: F64) -> F64 {
  match self {
    :full => F64.infinity()
    :for_thrust(newtons) => max(newtons, 0.0) / thrust_per_nm  // Downhill, the brakes do the rest.
  }
}

// The transmission at one road speed, in one gear.
pub data State {
  gear: Gear,
  rpm: F64,
  torque_nm: F64,
  is_flat_out: Bool,  // The engine gives all that it has, which is less than was asked.
  is_clutch_slipping: Bool,
  thrust_n: F64,
  roller_force_n: F64,
  grip: Grip,
}

fn State.is_shifting_up(self) -> Bool { @roller_force_n > @grip.front_force_n }
fn State.lead(self) -> F64 { @roller_force_n / @grip.front_force_n }
fn State.surplus_n(self) -> F64 { @roller_force_n - @grip.front_force_n }

// The engine's speed in another gear, at the same road speed.
fn State.rpm_in(self, gear: Gear) -> F64 { @rpm * (gear.ratio() / @gear.ratio()) }

// A scooter, with all that doesn't depend on its tune worked out once.
pub type Drive {
  pub readonly scooter: Scooter,
  ramp: Ramp,
  belt: Belt,
  cam_n_per_nm: F64,
  gears: List<Gear>,  // From the lowest to the highest.
  sharp_rpms: List<F64>,
  torques: Torques,
  marks: List<Gear>,    // At equal steps of the travel, which are finer for a finer curve.
  least_pushes: Spans,  // Of 1 g of rollers at 1 rpm, from each mark to the next.
}

pub fn Drive.new(scooter: Scooter) -> Drive {
  if scooter.pulleys.misfit() is some(misfit) { fail misfit }

  ramp = Ramp(scooter.variator.ramp_shape)
  max_travel_mm = min(scooter.pulleys.max_travel_mm(), ramp.max_travel_mm())
  cam = scooter.torque_cam
  marks_mm = equal_steps(max_travel_mm, max(search_steps, scooter.engine.curve.size / 2))
  Drive {
    scooter,
    ramp,
    belt: Belt(scooter.pulleys, scooter.belt_friction),
    // Half of the torque passes through the sliding face, and so through the cam.
    cam_n_per_nm: 0.5 / (cam.radius_mm / 1000.0 * cam.degrees.to_radians().tan()),
    gears: searched_travels(ramp, max_travel_mm).map(travel_mm => scooter.pulleys.gear(travel_mm)),
    sharp_rpms: scooter.engine.sharp_rpms(),
    torques: Torques(scooter.engine),
    marks: marks_mm.map(travel_mm => scooter.pulleys.gear(travel_mm)),
    least_pushes: Spans(List.filled_by(marks_mm.size - 1, at => {
      ramp.least_force_n(marks_mm[at], marks_mm[at + 1], 1.0, 1.0)
    })),
  }
}

fn equal_steps(max_travel_mm: F64, count: Size) -> List<F64> {
  List.filled_by(count + 1, step => max_travel_mm * F64(step) / F64(count))
}

// Equal steps alone could pass over a weak spot on the ramp, where the pulley sticks.
fn searched_travels(ramp: Ramp, max_travel_mm: F64) -> List<F64> {
  steps = equal_steps(max_travel_mm, search_steps)
  corners = ramp.corners_mm().filter(travel_mm => travel_mm < max_travel_mm)
  (steps + corners).sorted_by(travel_mm => travel_mm)
}

pub fn Drive.lowest(self) -> Gear { @gears[0] }
pub fn Drive.highest(self) -> Gear { @gears[@gears.size - 1] }

// Returns where the transmission settles. If the forces balance in several gears, that's the
// lowest, which is the one that a scooter gathering speed comes to first.
pub fn Drive.settle(self, tune: Tune, kmh: F64, throttle: Throttle) -> State {
  open = @state(@lowest(), tune, kmh, throttle)
  if not open.is_shifting_up() { return open }
  @shift_past(@surely_reached(tune, open, open, throttle), tune, kmh, throttle)
}

// Finds the first balance, given a gear up to which the rollers are known to leave every one.
fn Drive.shift_past(self, sure: Gear, tune: Tune, kmh: F64, throttle: Throttle) -> State {
  next = @gears.partition_point(gear => gear.travel_mm <= sure.travel_mm)
  var low = @state(@gears[next - 1], tune, kmh, throttle)
  sure_rpm = low.rpm_in(sure)
  for gear in @gears[next..] {
    high = @state(gear, tune, kmh, throttle)

    // The pulley can also stick within a step, where the engine's torque turns or changes fast.
    // Each such gear is aimed at from the last, so two sure ones are tried too, to steady the aim.
    sharp = @sharp_between(high.rpm, low.rpm)
    for rpm in reverse sharp.first_items(sharp.partition_point(each => each < sure_rpm) + 2) {
      if not (rpm < low.rpm and @may_stick(low, high, rpm)) { continue }
      share = (low.rpm / rpm).ln() / (low.rpm / high.rpm).ln()
      travel_mm = low.gear.travel_mm + share * (high.gear.travel_mm - low.gear.travel_mm)
      within = @state(@scooter.pulleys.gear(travel_mm), tune, kmh, throttle)
      if not within.is_shifting_up() { return @balance(low, within, tune, kmh, throttle) }
      low = within
    }

    if not high.is_shifting_up() { return @balance(low, high, tune, kmh, throttle) }
    low = high
  }

  low
}

// Returns a gear that the pulley is sure to reach, at any speed between those of two states. It
// strides over the marks for as long as the rollers must lead, down to strides of `finest` marks.
// That takes about as long however many of the curve's points it passes.
fn Drive.surely_reached(
  self,
  tune: Tune,
  slower: State,
  faster: State,
  throttle: Throttle,
  finest: Size = 1,
) -> Gear {
  last = @marks.size - 1
  var at = 0, stride = @stride_for(slower.lead())
  while at < last {
    next = min(at + max(stride, finest), last)
    lead = @least_lead(at, next, tune, slower, faster, throttle)
    if lead > sure_lead {
      at = next
      stride = @stride_for(lead)
    } else if next - at > finest {
      stride = (next - at) / 2
    } else {
      break
    }
  }

  @marks[at]
}

// Guesses how many marks a lead will last for. A bad guess only costs time.
fn Drive.stride_for(self, lead: F64) -> Int {
  (F64(@marks.size) * lead.ln() / 5.0).to_int_clamped(0, @marks.size)
}

// A lead that the rollers have at least, in any gear between two marks, and at any speed between
// those of two states.
fn Drive.least_lead(
  self,
  from: Size,
  to: Size,
  tune: Tune,
  slower: State,
  faster: State,
  throttle: Throttle,
) -> F64 {
  (low, high) = (@marks[from], @marks[to])
  least_rpm = slower.rpm_in(high)
  (weakest_nm, strongest_nm) = @torques.range_nm(least_rpm, faster.rpm_in(low))
  thrust_per_nm = @scooter.chassis.thrust_per_nm()
  least_nm = min(weakest_nm, throttle.wanted_nm(thrust_per_nm * low.ratio()))
  most_nm = min(strongest_nm, throttle.wanted_nm(thrust_per_nm * high.ratio()))

  // In a lower gear the cam may squeeze harder, but the rollers gain more, by the ratio's square.
  // So the high gear is the worst, and what's left to vary is the pull for each newton of squeeze.
  clamp_n = tune.spring_n(high) + @cam_n_per_nm * most_nm * high.ratio()
  least_pull_n = clamp_n * @pull_per_clamp(tune, least_nm, high, low)
  most_pull_n = clamp_n * @pull_per_clamp(tune, most_nm, low, high)
  roller_n = @least_pushes.range(from, to).0 * tune.roller_grams * least_rpm.powi(2)
  roller_n / @belt.most_push_n(high, clamp_n, least_pull_n, most_pull_n)
}

// It rises with the torque. A higher gear lowers it through the spring, and raises it through the
// cam, so a bound takes each of those from its own gear.
fn Drive.pull_per_clamp(self, tune: Tune, torque_nm: F64, for_spring: Gear, for_cam: Gear) -> F64 {
  spring_n_mm = tune.spring_n(for_spring) * for_spring.front_radius_mm
  1000.0 * torque_nm / (spring_n_mm + @cam_n_per_nm * torque_nm * for_cam.rear_radius_mm)
}

// Whether the torque at this speed is far enough from that in two gears to use up the rollers'
// lead. The belt's push changes about in step with the torque, so its fourth power is ample. But
// the push also falls away with the last of the belt's grip, so the grip to spare counts too.
fn Drive.may_stick(self, low: State, high: State, rpm: F64) -> Bool {
  torque_nm = @scooter.engine.full_torque_nm(rpm)
  most_nm = max(torque_nm, max(low.torque_nm, high.torque_nm))
  least_nm = min(torque_nm, min(low.torque_nm, high.torque_nm))
  if least_nm == 0.0 { return false }  // It's coasting, so the curve plays no part.

  swing = most_nm / least_nm
  most_spare = 1.0 - min(low.grip.used, high.grip.used) / swing
  least_spare = 1.0 - max(low.grip.used, high.grip.used) * swing

  // A belt that slips all the way has none to lose.
  lead = min(low.lead(), high.lead())
  if most_spare <= 0.0 { return lead <= swing.powi(4) }
  lead * least_spare <= swing.powi(4) * most_spare
}

// Narrows the step between a gear that the rollers leave and one that they don't, by the Illinois
// method. It tries where a straight line between the two ends would balance. An end that's kept
// twice running counts for half, so that both ends close in.
fn Drive.balance(
  self,
  left: State,
  held: State,
  tune: Tune,
  kmh: F64,
  throttle: Throttle,
) -> State {
  near_mm = tolerance / 2.0 * @highest().travel_mm
  var low_mm = left.gear.travel_mm, high = held
  var low_n = left.surplus_n(), high_n = held.surplus_n(), was_low: Bool? = none
  while high.gear.travel_mm - low_mm > 2.0 * near_mm {
    line_mm = low_mm + (high.gear.travel_mm - low_mm) * low_n / (low_n - high_n)
    travel_mm = line_mm.clamp(low_mm + near_mm, high.gear.travel_mm - near_mm)
    tried = @state(@scooter.pulleys.gear(travel_mm), tune, kmh, throttle)
    if tried.is_shifting_up() {
      if was_low == true { high_n /= 2.0 }
      low_mm = travel_mm
      low_n = tried.surplus_n()
    } else {
      if was_low == false { low_n /= 2.0 }
      high = tried
      high_n = tried.surplus_n()
    }

    was_low = tried.is_shifting_up()
  }

  high
}

pub data Extremes { most_rpm: F64, most_grip_used: F64, least_thrust_n: F64 }

// The worst that full throttle could give at any speed between these two states, as long as the
// gear stays between theirs. Each factor is taken from whichever end is worse for it.
pub fn Drive.extremes(self, tune: Tune, slower: State, faster: State) -> Extremes {
  is_rising = slower.gear.travel_mm <= faster.gear.travel_mm
  (low, high) = if is_rising { (slower.gear, faster.gear) } else { (faster.gear, slower.gear) }
  (least_rpm, most_rpm) = (slower.rpm_in(high), faster.rpm_in(low))
  (least_nm, most_nm) = @torques.range_nm(least_rpm, most_rpm)

  // More torque always uses more of the grip, since only the cam's part of the squeeze grows too.
  cam_n = @cam_n_per_nm * most_nm * high.rear_radius_mm / low.front_radius_mm
  pull_n = most_nm / (low.front_radius_mm / 1000.0)
  Extremes {
    most_rpm,
    most_grip_used: pull_n / @belt.max_pull_n(low, tune.spring_n(low) + cam_n),
    least_thrust_n: least_nm * @scooter.chassis.thrust_per_nm() * high.ratio(),
  }
}

// Whether full throttle takes the gear outside these two states' gears, at some speed between
// theirs. In any one gear the rollers gain on the belt as the speed rises, except where the torque
// changes fast. So each gear is only tried where the engine passes one of its sharp speeds.
pub fn Drive.strays(self, tune: Tune, slower: State, faster: State) -> Bool {
  can_fall = slower.gear != @lowest()
  can_rise = faster.gear != @highest()
  (can_rise and @is_ever(:left, faster.gear, tune, slower, faster))
    or (can_fall and @is_ever(:held, slower.gear, tune, slower, faster))
    or (can_fall and @holds_lower(tune, slower, faster))
}

// Whether any searched gear below the slower state's is held, at a sharp speed between the two.
fn Drive.holds_lower(self, tune: Tune, slower: State, faster: State) -> Bool {
  sure = @surely_reached(tune, slower, faster, :full, finest: @marks.size / search_steps)
  @gears.any(gear => {
    sure.travel_mm <= gear.travel_mm < slower.gear.travel_mm
      and @is_ever(:held, gear, tune, slower, faster)
  })
}

type Outcome = held | left

// Whether this gear is held, or left for a higher one, at a sharp speed between the two states.
fn Drive.is_ever(
  self,
  outcome: Outcome,
  gear: Gear,
  tune: Tune,
  slower: State,
  faster: State,
) -> Bool {
  @sharp_between(slower.rpm_in(gear), faster.rpm_in(gear)).any(rpm => {
    kmh = rpm / gear.ratio() / @scooter.chassis.pulley_rpm(1.0)
    @state(gear, tune, kmh, :full).is_shifting_up() == (outcome == :left)
  })
}

fn Drive.sharp_between(self, from_rpm: F64, to_rpm: F64) -> [F64] {
  above = @sharp_rpms[@sharp_rpms.partition_point(rpm => rpm <= from_rpm)..]
  above[..above.partition_point(rpm => rpm < to_rpm)]
}

// The forces with the pulleys held in this gear, whether or not they balance.
fn Drive.state(self, gear: Gear, tune: Tune, kmh: F64, throttle: Throttle) -> State {
  engine = @scooter.engine
  chassis = @scooter.chassis

  // The clutch is behind the belt, so it's the rear pulley's speed that makes it bite. Rollers that
  // shift up too early drag the engine below `clutch_rpm`.
  biting_rpm = F64(engine.clutch_rpm) * (gear.ratio() / @lowest().ratio())
  driven_rpm = chassis.pulley_rpm(kmh) * gear.ratio()
  rpm = max(driven_rpm, biting_rpm)

  thrust_per_nm = chassis.thrust_per_nm() * gear.ratio()
  full_nm = engine.full_torque_nm(rpm)
  wanted_nm = throttle.wanted_nm(thrust_per_nm)
  torque_nm = min(wanted_nm, full_nm)
  clamp_n = tune.spring_n(gear) + @cam_n_per_nm * torque_nm * gear.ratio()
  State {
    gear,
    rpm,
    torque_nm,
    is_flat_out: wanted_nm > full_nm,
    is_clutch_slipping: driven_rpm < biting_rpm,
    thrust_n: torque_nm * thrust_per_nm,
    roller_force_n: @ramp.force_n(gear.travel_mm, tune.roller_grams, rpm),
    grip: @belt.grip(gear, clamp_n, torque_nm / (gear.front_radius_mm / 1000.0)),
  }
}
