const chassis: Chassis = Chassis {
  mass_kg: 100.0,
  wheel_diameter_mm: 500.0,
  final_drive: 10.0,
  efficiency: 0.8,
  drag_area_m2: 0.6,
  rolling_resistance: 0.02,
}

test "the wheel and the gears turn road speed into pulley speed, and torque into thrust" {
  expect chassis.pulley_rpm(36.0).is_near(3819.72, 0.01)
  expect chassis.thrust_per_nm().is_near(32.0, 1e-9)
}

test "resistance adds up the tires, the air, the hill and the acceleration" {
  expect chassis.resistance_n(0.0, 100.0, 0.0, 0.0).is_near(39.24, 1e-9)
  expect chassis.resistance_n(36.0, 100.0, 0.0, 0.5).is_near(39.24 + 35.1 + 100.0, 1e-9)

  // A 75% grade is a 3-4-5 triangle.
  expect chassis.resistance_n(0.0, 100.0, 75.0, 0.0).is_near(1962.0 * (0.6 + 0.02 * 0.8), 1e-9)
}

test "the steepest grade is the one whose resistance uses all of the thrust" {
  grade: F64 = each(-99.0, -5.0, 0.0, 18.0, 99.0)
  kmh: F64 = each(0.0, 80.0)
  thrust_n = chassis.resistance_n(kmh, 130.0, grade, 0.0)
  expect chassis.steepest_percent(kmh, 130.0, thrust_n).is_near(grade, 1e-9)
}

test "thrust or drag beyond the scooter's weight stops at 100%" {
  expect chassis.steepest_percent(0.0, 0.0, 5000.0) == 100.0
  expect chassis.steepest_percent(300.0, 0.0, 0.0) == -100.0
}
