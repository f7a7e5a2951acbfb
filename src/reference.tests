// A slow, plain solver for the tests to compare with. It reads the scooter's figures and calls none
// of the program's code. Keep it that way, or one slip would change both.
import math { pi }
import ./chassis { Kilograms }
import ./drive { Scooter, Tune }
import ./duty { Duty, Kmh, Ride }

pub data Forces {
  ratio: F64,
  rpm: F64,
  thrust_n: F64,
  l_per_h: F64,
  grip_used: F64,
  excess: F64,  // By what share the rollers outpush the belt.
}

// Finds where `is_below` stops being true.
fn bisect(from: F64, to: F64, is_below: fn(F64) -> Bool) -> F64 {
  var low = from, high = to
  for _ in 0..40 {
    middle = (low + high) / 2.0
    if is_below(middle) { low = middle } else { high = middle }
  }

  high
}

// Joins the points with straight lines, and is level past their ends.
fn height(points: [(F64, F64)], x: F64) -> F64 {
  if x <= points[0].0 { return points[0].1 }
  for i in 1..points.size {
    (x0, y0) = points[i - 1]
    (x1, y1) = points[i]
    if x <= x1 { return (y0 * (x1 - x) + y1 * (x - x0)) / (x1 - x0) }
  }

  points[points.size - 1].1
}

fn half_groove(scooter: Scooter) -> F64 { scooter.pulleys.groove_degrees * pi / 360.0 }

fn front_radius_mm(scooter: Scooter, travel_mm: F64) -> F64 {
  (scooter.pulleys.front.min_diameter_mm + travel_mm / half_groove(scooter).tan()) / 2.0
}

fn rear_radius_mm(scooter: Scooter, front_mm: F64) -> F64 {
  apart = scooter.pulleys.center_distance_mm
  bisect(0.0, scooter.pulleys.rear.max_diameter_mm / 2.0, rear_mm => {
    step = rear_mm - front_mm
    runs = 2.0 * (apart * apart - step * step).sqrt()
    arcs = pi * (front_mm + rear_mm) + 2.0 * step * (step / apart).asin()
    runs + arcs < scooter.pulleys.belt_length_mm
  })
}

pub fn last_travel_mm(scooter: Scooter) -> F64 {
  shape = scooter.variator.ramp_shape
  bisect(0.0, F64(shape[shape.size - 1].travel_mm), travel_mm => {
    front_mm = front_radius_mm(scooter, travel_mm)
    2.0 * front_mm < scooter.pulleys.front.max_diameter_mm
      and 2.0 * rear_radius_mm(scooter, front_mm) > scooter.pulleys.rear.min_diameter_mm
  })
}

fn roller_push_n(scooter: Scooter, grams: F64, travel_mm: F64, rpm: F64) -> F64 {
  shape = scooter.variator.ramp_shape.map(at => (F64(at.travel_mm), F64(at.roller_radius_mm)))
  slopes = List.filled_by(shape.size - 1, i => {
    (x0, y0) = shape[i]
    (x1, y1) = shape[i + 1]
    ((x0 + x1) / 2.0, (y1 - y0) / (x1 - x0))
  })

  spin = rpm * pi / 30.0
  grams * height(shape, travel_mm) * 1e-6 * spin * spin * height(slopes, travel_mm)
}

// Returns the belt's push on the front pulley, and the share of its grip that's in use. It searches
// for the arc over which the belt creeps.
fn belt_push(
  scooter: Scooter,
  front_mm: F64,
  rear_mm: F64,
  clamp_n: F64,
  pull_n: F64,
) -> (F64, F64) {
  friction = scooter.belt_friction / half_groove(scooter).sin()
  wedge = 2.0 * half_groove(scooter).tan()
  front_wrap = 2.0 * ((rear_mm - front_mm) / scooter.pulleys.center_distance_mm).acos()
  rear_wrap = 2.0 * pi - front_wrap
  most_creep = min(front_wrap, rear_wrap)

  most_pull_n = tensions(friction, rear_wrap, clamp_n * wedge, most_creep).1
  creep = bisect(0.0, most_creep, arc => {
    tensions(friction, rear_wrap, clamp_n * wedge, arc).1 < pull_n
  })

  (slack_n, carried_n) = tensions(friction, rear_wrap, clamp_n * wedge, creep)
  front_sum = (slack_n + carried_n) * (front_wrap - creep) + carried_n / friction
  (front_sum / wedge, pull_n / most_pull_n)
}

// The slack run's tension and the pull, if the belt creeps over this arc of the rear pulley.
fn tensions(friction: F64, rear_wrap: F64, rear_sum: F64, creep: F64) -> (F64, F64) {
  growth = (friction * creep).exp() - 1.0
  slack_n = rear_sum / (rear_wrap - creep + growth / friction)
  (slack_n, slack_n * growth)
}

// In liters an hour. Off the curve, the engine burns as much in each turn as at the curve's end.
fn fuel_flow(scooter: Scooter, rpm: F64, torque_nm: F64) -> F64 {
  curve = scooter.engine.curve
  known_rpm = min(max(rpm, F64(curve[0].rpm)), F64(curve[curve.size - 1].rpm))
  load = torque_nm / height(curve.map(at => (F64(at.rpm), F64(at.torque_nm))), known_rpm)
  no_load = height(curve.map(at => (F64(at.rpm), F64(at.no_load_l_per_h))), known_rpm)
  full_load = height(curve.map(at => (F64(at.rpm), F64(at.full_throttle_l_per_h))), known_rpm)
  rpm * ((1.0 - load) * no_load + load * full_load) / known_rpm
}

// The forces with the front pulley held at this travel. With no `wanted_n`, it's at full throttle.
pub fn held(scooter: Scooter, tune: Tune, kmh: F64, wanted_n: F64?, travel_mm: F64) -> Forces {
  chassis = scooter.chassis
  front_mm = front_radius_mm(scooter, travel_mm)
  rear_mm = rear_radius_mm(scooter, front_mm)
  ratio = rear_mm / front_mm

  open_mm = front_radius_mm(scooter, 0.0)
  biting_rpm = F64(scooter.engine.clutch_rpm) * open_mm / rear_radius_mm(scooter, open_mm)
  wheel_rpm = kmh * 1e6 / 60.0 / (pi * chassis.wheel_diameter_mm)
  rpm = max(wheel_rpm * chassis.final_drive, biting_rpm) * ratio

  curve = scooter.engine.curve
  full_nm = height([(0.0, 0.0)] + curve.map(at => (F64(at.rpm), F64(at.torque_nm))), rpm)
  full_n =
    full_nm * ratio * chassis.final_drive * chassis.efficiency * 2000.0 / chassis.wheel_diameter_mm
  load = if wanted_n is some(newtons) { (newtons / full_n).clamp(0.0, 1.0) } else { 1.0 }

  pull_n = load * full_nm * 1000.0 / front_mm
  opened_mm = (scooter.pulleys.rear.max_diameter_mm - 2.0 * rear_mm) * half_groove(scooter).tan()
  cam = scooter.torque_cam
  cam_n = pull_n * rear_mm / 2.0 / cam.radius_mm / (cam.degrees * pi / 180.0).tan()
  clamp_n = tune.preload_n + tune.rate_n_per_mm * opened_mm + cam_n
  (push_n, grip_used) = belt_push(scooter, front_mm, rear_mm, clamp_n, pull_n)
  Forces {
    ratio,
    rpm,
    thrust_n: load * full_n,
    l_per_h: fuel_flow(scooter, rpm, load * full_nm),
    grip_used,
    excess: roller_push_n(scooter, tune.roller_grams, travel_mm, rpm) / push_n - 1.0,
  }
}

// Closes the front pulley a little at a time, for as long as the rollers can.
pub fn settled(scooter: Scooter, tune: Tune, kmh: F64, wanted_n: F64?) -> Forces {
  last_mm = last_travel_mm(scooter)
  var closed_mm = 0.0
  for step in 0..=50 {
    next_mm = last_mm * F64(step) / 50.0
    if held(scooter, tune, kmh, wanted_n, next_mm).excess <= 0.0 {
      closed_mm = bisect(closed_mm, next_mm, travel_mm => {
        held(scooter, tune, kmh, wanted_n, travel_mm).excess > 0.0
      })

      break
    }

    closed_mm = next_mm
  }

  held(scooter, tune, kmh, wanted_n, closed_mm)
}

pub fn road_load_n(scooter: Scooter, duty: Duty, ride: Ride) -> F64 {
  chassis = scooter.chassis
  kg = chassis.mass_kg + duty.rider_kg + ride.load_kg
  rise = F64(ride.grade_percent) / 100.0
  hill_and_tires = 9.81 * (rise + chassis.rolling_resistance) / (1.0 + rise * rise).sqrt()
  speed = F64(ride.speed_kmh) * 1000.0 / 3600.0
  kg * (hill_and_tires + ride.acceleration_m_s2) + 1.17 / 2.0 * chassis.drag_area_m2 * speed * speed
}

// It's none if the scooter can't keep up one of the rides.
pub fn l_per_100km(scooter: Scooter, duty: Duty, tune: Tune) -> F64? {
  var liters = 0.0, km = 0.0
  for ride in duty.rides {
    wanted_n = road_load_n(scooter, duty, ride)
    forces = settled(scooter, tune, F64(ride.speed_kmh), wanted_n)
    if forces.thrust_n < wanted_n - 1e-6 { return none }
    liters += forces.l_per_h * ride.share / F64(ride.speed_kmh)
    km += ride.share
  }

  100.0 * liters / km
}

// The forces on a level road at a steady speed. It's none if the scooter can't hold that speed.
pub fn cruise(scooter: Scooter, duty: Duty, tune: Tune, kmh: Kmh, load_kg: Kilograms) -> Forces? {
  wanted_n = road_load_n(scooter, duty, Ride { name: "level", share: 1.0, speed_kmh: kmh, load_kg })
  forces = settled(scooter, tune, F64(kmh), wanted_n)
  if forces.thrust_n < wanted_n - 1e-6 { none } else { forces }
}

// The first whole km/h, from the top speed to 500, at which full throttle gives no more thrust than
// a level road takes with the rider alone.
pub fn stops_gaining_kmh(scooter: Scooter, duty: Duty, tune: Tune) -> Int {
  for speed_kmh in duty.top_speed_kmh..500 {
    road_n = road_load_n(scooter, duty, Ride { name: "level", share: 1.0, speed_kmh })
    if settled(scooter, tune, F64(speed_kmh), none).thrust_n <= road_n { return speed_kmh }
  }

  500
}
