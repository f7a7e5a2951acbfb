// The geometry of the two pulleys and the belt between them. Diameters and the belt's length are
// measured along the belt's cords.
import math { pi }

pub type Millimeters = F64 where 1.0 <= it <= 10_000.0
pub type GrooveDegrees = F64 where 10.0 <= it <= 90.0

// The smallest and largest circles that the belt can run on in one pulley.
pub data Pulley { min_diameter_mm: Millimeters, max_diameter_mm: Millimeters }
  where min_diameter_mm < max_diameter_mm, "min_diameter_mm must be below max_diameter_mm"

pub data Pulleys {
  front: Pulley,
  rear: Pulley,
  center_distance_mm: Millimeters,
  groove_degrees: GrooveDegrees,  // The whole angle between a pulley's two faces.
  belt_length_mm: Millimeters,
}

pub table Misfit | message: Str {
  overlap        | "the pulleys overlap at this center distance"
  belt_too_long  | "the belt is too long, and would hang slack in the lowest gear"
  belt_too_short | "the belt is too short to shift out of the lowest gear"
}

// Where the belt runs once the front pulley has closed by `travel_mm`.
pub data Gear {
  travel_mm: F64,
  rear_travel_mm: F64,  // How far the rear pulley has opened against its spring.
  front_radius_mm: F64,
  rear_radius_mm: F64,
  front_wrap: F64,  // The angle over which the belt touches the pulley, in radians.
  rear_wrap: F64,
}

// The engine's turns for each turn of the rear pulley.
pub fn Gear.ratio(self) -> F64 { @rear_radius_mm / @front_radius_mm }

fn Pulley.min_radius_mm(self) -> F64 { @min_diameter_mm / 2.0 }
fn Pulley.max_radius_mm(self) -> F64 { @max_diameter_mm / 2.0 }

// Says why these parts can't work together. The other methods are for parts that can.
pub fn Pulleys.misfit(self) -> Misfit? {
  if @front.max_radius_mm() + @rear.max_radius_mm() > @center_distance_mm { return :overlap }

  lowest = @front.min_radius_mm()
  if @belt_length_mm > @path_mm(lowest, @rear.max_radius_mm()) { return :belt_too_long }
  if @belt_length_mm <= @path_mm(lowest, @rear.min_radius_mm()) { return :belt_too_short }
  none
}

pub fn Pulleys.half_groove(self) -> F64 { (@groove_degrees / 2.0).to_radians() }

// How far a pulley's faces close to move the belt outward by one unit.
pub fn Pulleys.wedge(self) -> F64 { 2.0 * @half_groove().tan() }

// How far the front pulley can close before the belt reaches its rim, or the rear pulley's hub.
pub fn Pulleys.max_travel_mm(self) -> F64 {
  at_rim = @front.max_radius_mm()
  hub = @rear.min_radius_mm()
  highest = if @path_mm(at_rim, hub) <= @belt_length_mm {
    at_rim
  } else {
    @mating_radius_mm(hub, at_rim)
  }

  (highest - @front.min_radius_mm()) * @wedge()
}

pub fn Pulleys.gear(self, travel_mm: F64) -> Gear {
  wedge = @wedge()
  front_radius_mm = @front.min_radius_mm() + travel_mm / wedge
  rear_radius_mm = @mating_radius_mm(front_radius_mm, @rear.max_radius_mm())
  tilt = @tilt(front_radius_mm, rear_radius_mm)
  Gear {
    travel_mm,
    rear_travel_mm: (@rear.max_radius_mm() - rear_radius_mm) * wedge,
    front_radius_mm,
    rear_radius_mm,
    front_wrap: pi - 2.0 * tilt,
    rear_wrap: pi + 2.0 * tilt,
  }
}

// The angle between a straight run of the belt and the line through the two shafts.
fn Pulleys.tilt(self, from_mm: F64, to_mm: F64) -> F64 {
  ((to_mm - from_mm) / @center_distance_mm).asin()
}

// The length of a tight belt around two circles. It doesn't matter which is the front one.
fn Pulleys.path_mm(self, one_mm: F64, other_mm: F64) -> F64 {
  tilt = @tilt(one_mm, other_mm)
  straight = 2.0 * @center_distance_mm * tilt.cos()
  straight + one_mm * (pi - 2.0 * tilt) + other_mm * (pi + 2.0 * tilt)
}

// Finds the belt's radius on one pulley from its radius on the other, by Newton's method. The path
// is convex in the radius and grows by the wrap angle, so steps down from `above_mm` never
// overshoot.
fn Pulleys.mating_radius_mm(self, known_mm: F64, above_mm: F64) -> F64 {
  var radius_mm = above_mm
  loop {
    excess_mm = @path_mm(known_mm, radius_mm) - @belt_length_mm
    if not (excess_mm > 1e-9) { return radius_mm }
    radius_mm -= excess_mm / (pi + 2.0 * @tilt(known_mm, radius_mm))
  }
}
