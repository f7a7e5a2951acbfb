// What it takes to move the scooter along a road.
import math { pi }
import ./pulleys { Millimeters }

const gravity = 9.81
const air_density = 1.17  // In kg per cubic meter, at sea level on a 30 °C day.

pub type Kilograms = F64 where 0.0 <= it <= 10_000.0
pub type Mass = F64 where 1.0 <= it <= 10_000.0
pub type Reduction = F64 where 0.1 <= it <= 100.0
pub type Efficiency = F64 where 0.1 <= it <= 1.0
pub type DragArea = F64 where 0.0 <= it <= 10.0
pub type RollingResistance = F64 where 0.0 <= it <= 1.0

pub data Chassis {
  mass_kg: Mass,  // With fuel, and without the rider.
  wheel_diameter_mm: Millimeters,
  final_drive: Reduction,  // The rear pulley's turns for each turn of the wheel.
  efficiency: Efficiency,  // Of the belt and the gears together.
  drag_area_m2: DragArea,
  rolling_resistance: RollingResistance,
}

// The rear pulley's speed when the clutch isn't slipping.
pub fn Chassis.pulley_rpm(self, kmh: F64) -> F64 {
  kmh / 3.6 * 60.0 / (pi * @wheel_diameter_mm / 1000.0) * @final_drive
}

// The push at the tire for each newton meter that the engine puts on the rear pulley.
pub fn Chassis.thrust_per_nm(self) -> F64 {
  @final_drive * @efficiency / (@wheel_diameter_mm / 2000.0)
}

// The push at the tire that the road asks for. It's negative on a steep enough descent.
pub fn Chassis.resistance_n(
  self,
  kmh: F64,
  carried_kg: F64,
  grade_percent: F64,
  acceleration: F64,
) -> F64 {
  slope = (grade_percent / 100.0).atan()
  per_kg = gravity * (slope.sin() + @rolling_resistance * slope.cos()) + acceleration
  (@mass_kg + carried_kg) * per_kg + @drag_n(kmh)
}

// The steepest grade on which this push holds the speed. Tires give out long before 45 degrees, so
// the answer stops there, at 100% up or down.
pub fn Chassis.steepest_percent(self, kmh: F64, carried_kg: F64, thrust_n: F64) -> F64 {
  if thrust_n >= @resistance_n(kmh, carried_kg, 100.0, 0.0) { return 100.0 }
  if thrust_n <= @resistance_n(kmh, carried_kg, -100.0, 0.0) { return -100.0 }

  share_of_weight = (thrust_n - @drag_n(kmh)) / ((@mass_kg + carried_kg) * gravity)
  tilted = share_of_weight / @rolling_resistance.hypot(1.0)
  100.0 * (tilted.asin() - @rolling_resistance.atan()).tan()
}

fn Chassis.drag_n(self, kmh: F64) -> F64 { 0.5 * air_density * @drag_area_m2 * (kmh / 3.6).powi(2) }
