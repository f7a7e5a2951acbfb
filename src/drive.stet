// Balances the rollers against the rear spring, to find the gear at a road speed. This file has the
// forces in one gear, and the parts build on those:
// - drive/search finds the gear in which they balance.
// - drive/shortcut lets that search pass over the gears in which they surely don't.
// - drive/gaps tells the sweep what could happen between two of its readings.
part drive/search, drive/shortcut, drive/gaps

import ./belt { Belt, Friction, Grip }
import ./chassis { Chassis }
import ./engine { Engine, Torques }
import ./pulleys { Gear, Millimeters, Pulleys }
import ./spans { Spans }
import ./variator { Ramp, Variator }

pub type CamDegrees = F64 where 1.0 <= it <= 90.0
pub type Newtons = F64 where 1.0 <= it <= 100_000.0
pub type SpringRate = F64 where 0.0 <= it <= 10_000.0

// The slanted slots in the rear pulley, which squeeze the belt harder as the torque rises. The
// angle is from the pulley's face, so 90 degrees is a straight slot that adds nothing.
pub data TorqueCam { degrees: CamDegrees, radius_mm: Millimeters }

pub data Scooter {
  engine: Engine,
  variator: Variator,
  pulleys: Pulleys,
  belt_friction: Friction,
  torque_cam: TorqueCam,
  chassis: Chassis,
}

// The parts that a mechanic swaps. The preload is the spring's push with the rear pulley shut.
pub data Tune { roller_grams: F64, preload_n: Newtons, rate_n_per_mm: SpringRate }

pub type Throttle = full | for_thrust(newtons: F64)

fn Throttle.wanted_nm(self, thrust_per_nm: F64) -> F64 {
  match self {
    :full => F64.infinity()
    :for_thrust(newtons) => max(newtons, 0.0) / thrust_per_nm  // Downhill, the brakes do the rest.
  }
}

// The transmission at one road speed, in one gear.
pub data State {
  gear: Gear,
  rpm: F64,
  torque_nm: F64,
  is_flat_out: Bool,  // The engine gives all that it has, which is less than was asked.
  is_clutch_slipping: Bool,
  thrust_n: F64,
  roller_force_n: F64,
  grip: Grip,
}

fn State.is_shifting_up(self) -> Bool { @roller_force_n > @grip.front_force_n }

// The rollers' lead is their push on the front pulley, divided by the belt's push back. Above 1
// they close it and shift up, so it can only stick in a gear where the lead is 1 or less.
fn State.lead(self) -> F64 { @roller_force_n / @grip.front_force_n }

// The engine's speed in another gear, at the same road speed.
fn State.rpm_in(self, gear: Gear) -> F64 { @rpm * (gear.ratio() / @gear.ratio()) }

// A scooter, with all that doesn't depend on its tune worked out once.
pub type Drive {
  pub readonly scooter: Scooter,
  ramp: Ramp,
  belt: Belt,
  cam_n_per_nm: F64,
  sharp_rpms: List<F64>,
  torques: Torques,
  search_gears: List<Gear>,  // The ones that the search tries, from the lowest to the highest.
  shortcut: Shortcut,
}

pub fn Drive.new(scooter: Scooter) -> Drive {
  if scooter.pulleys.misfit() is some(misfit) { fail misfit }

  ramp = Ramp(scooter.variator.ramp_shape)
  max_travel_mm = min(scooter.pulleys.max_travel_mm(), ramp.max_travel_mm())
  cam = scooter.torque_cam
  Drive {
    scooter,
    ramp,
    belt: Belt(scooter.pulleys, scooter.belt_friction),
    // Half of the torque passes through the sliding face, and so through the cam.
    cam_n_per_nm: 0.5 / (cam.radius_mm / 1000.0 * cam.degrees.to_radians().tan()),
    sharp_rpms: scooter.engine.sharp_rpms(),
    torques: Torques(scooter.engine),
    search_gears: search_gears(scooter.pulleys, ramp, max_travel_mm),
    shortcut: Shortcut(scooter, ramp, max_travel_mm),
  }
}

fn equal_steps(max_travel_mm: F64, count: Size) -> List<F64> {
  List.filled_by(count + 1, step => max_travel_mm * F64(step) / F64(count))
}

pub fn Drive.lowest(self) -> Gear { @search_gears[0] }
pub fn Drive.highest(self) -> Gear { @search_gears[@search_gears.size - 1] }

// The forces with the pulleys held in this gear, whether or not they balance.
fn Drive.state(self, gear: Gear, tune: Tune, kmh: F64, throttle: Throttle) -> State {
  engine = @scooter.engine
  chassis = @scooter.chassis

  // The clutch is behind the belt, so it's the rear pulley's speed that makes it bite. Rollers that
  // shift up too early drag the engine below `clutch_rpm`.
  biting_rpm = F64(engine.clutch_rpm) * (gear.ratio() / @lowest().ratio())
  driven_rpm = chassis.pulley_rpm(kmh) * gear.ratio()
  rpm = max(driven_rpm, biting_rpm)

  thrust_per_nm = chassis.thrust_per_nm() * gear.ratio()
  full_nm = engine.full_torque_nm(rpm)
  wanted_nm = throttle.wanted_nm(thrust_per_nm)
  torque_nm = min(wanted_nm, full_nm)
  clamp_n = @clamp_n(tune, torque_nm, gear, cam_gear: gear)
  State {
    gear,
    rpm,
    torque_nm,
    is_flat_out: wanted_nm > full_nm,
    is_clutch_slipping: driven_rpm < biting_rpm,
    thrust_n: torque_nm * thrust_per_nm,
    roller_force_n: @ramp.force_n(gear.travel_mm, tune.roller_grams, rpm),
    grip: @belt.grip(gear, clamp_n, pull_n(torque_nm, gear)),
  }
}

// The difference between the tensions of the belt's two runs.
fn pull_n(torque_nm: F64, gear: Gear) -> F64 { torque_nm / (gear.front_radius_mm / 1000.0) }

// The rear pulley's squeeze on the belt, from its spring and its cam. The cam goes by the belt's
// pull times its radius there. That radius is `cam_gear`'s, so that a bound over several gears can
// take it from the worst of them.
fn Drive.clamp_n(self, tune: Tune, torque_nm: F64, gear: Gear, cam_gear: Gear) -> F64 {
  spring_n = tune.preload_n + tune.rate_n_per_mm * gear.rear_travel_mm
  spring_n + @cam_n_per_nm * torque_nm * (cam_gear.rear_radius_mm / gear.front_radius_mm)
}

// The engine's sharp speeds that lie strictly between these two.
fn Drive.sharp_between(self, from_rpm: F64, to_rpm: F64) -> [F64] {
  above = @sharp_rpms[@sharp_rpms.partition_point(rpm => rpm <= from_rpm)..]
  above[..above.partition_point(rpm => rpm < to_rpm)]
}
