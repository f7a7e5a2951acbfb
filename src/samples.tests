// A 110 cc scooter for the tests to share.
import ./chassis { Chassis }
import ./drive { Scooter, TorqueCam, Tune }
import ./duty { Climb, Duty, Ride }
import ./engine { Engine, Point }
import ./pulleys { Pulley, Pulleys }
import ./variator { RampPoint, Variator }

pub fn scooter() -> Scooter {
  Scooter {
    engine: Engine {
      clutch_rpm: 3800,
      max_rpm: 9000,
      curve: [
        Point { rpm: 2000, torque_nm: 5.5, full_throttle_l_per_h: 0.55, no_load_l_per_h: 0.14 },
        Point { rpm: 4000, torque_nm: 8.3, full_throttle_l_per_h: 1.36, no_load_l_per_h: 0.29 },
        Point { rpm: 5500, torque_nm: 9.3, full_throttle_l_per_h: 2.05, no_load_l_per_h: 0.44 },
        Point { rpm: 7500, torque_nm: 8.4, full_throttle_l_per_h: 2.72, no_load_l_per_h: 0.71 },
        Point { rpm: 9500, torque_nm: 5.8, full_throttle_l_per_h: 2.95, no_load_l_per_h: 1.08 },
      ],
    },
    variator: Variator {
      slots: 6,
      ramp_shape: [
        RampPoint { travel_mm: 0, roller_radius_mm: 28 },
        RampPoint { travel_mm: 4, roller_radius_mm: 34.4 },
        RampPoint { travel_mm: 8, roller_radius_mm: 38.4 },
        RampPoint { travel_mm: 13, roller_radius_mm: 41.6 },
      ],
    },
    pulleys: Pulleys {
      front: Pulley { min_diameter_mm: 46.0, max_diameter_mm: 100.0 },
      rear: Pulley { min_diameter_mm: 70.0, max_diameter_mm: 122.0 },
      center_distance_mm: 250.0,
      groove_degrees: 28.0,
      belt_length_mm: 765.0,
    },
    belt_friction: 0.35,
    torque_cam: TorqueCam { degrees: 45.0, radius_mm: 22.0 },
    chassis: Chassis {
      mass_kg: 95.0,
      wheel_diameter_mm: 510.0,
      final_drive: 10.2,
      efficiency: 0.82,
      drag_area_m2: 0.6,
      rolling_resistance: 0.02,
    },
  }
}

pub fn duty() -> Duty {
  Duty {
    rider_kg: 70.0,
    passenger_kg: 70.0,
    top_speed_kmh: 90,
    climb: Climb { grade_percent: 20, speed_kmh: 25 },
    rides: [
      Ride { name: "alone", share: 1.0, speed_kmh: 45 },
      Ride { name: "two up", share: 3.0, speed_kmh: 35, load_kg: 70.0, grade_percent: 2 },
    ],
  }
}

pub fn tune(roller_grams: Int, preload_n: Int = 330) -> Tune {
  Tune { roller_grams: F64(roller_grams), preload_n: F64(preload_n), rate_n_per_mm: 8.0 }
}
