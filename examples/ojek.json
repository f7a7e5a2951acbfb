// A 110 cc scooter that works as a motorcycle taxi in Jakarta.
// The figures are plausible, but made up. Replace them with your own measurements.
{
  "scooter": {
    "engine": {
      "clutch_rpm": 3800, // what it holds at full throttle while the clutch slips
      "max_rpm": 9000,
      // At each engine speed: the torque at full throttle, and the fuel flow at full throttle and
      // with no load. It has to reach from clutch_rpm to max_rpm. Start it lower if you can, since
      // an easy ride can run the engine slower than clutch_rpm, and the rest is only estimated.
      "curve": [
        { "rpm": 2000, "torque_nm": 5.5, "full_throttle_l_per_h": 0.55, "no_load_l_per_h": 0.14 },
        { "rpm": 3000, "torque_nm": 7.1, "full_throttle_l_per_h": 0.93, "no_load_l_per_h": 0.21 },
        { "rpm": 4000, "torque_nm": 8.3, "full_throttle_l_per_h": 1.36, "no_load_l_per_h": 0.29 },
        { "rpm": 5500, "torque_nm": 9.3, "full_throttle_l_per_h": 2.05, "no_load_l_per_h": 0.44 },
        { "rpm": 6500, "torque_nm": 9.0, "full_throttle_l_per_h": 2.42, "no_load_l_per_h": 0.57 },
        { "rpm": 7500, "torque_nm": 8.4, "full_throttle_l_per_h": 2.72, "no_load_l_per_h": 0.71 },
        { "rpm": 8500, "torque_nm": 7.3, "full_throttle_l_per_h": 2.90, "no_load_l_per_h": 0.88 },
        { "rpm": 9500, "torque_nm": 5.8, "full_throttle_l_per_h": 2.95, "no_load_l_per_h": 1.08 }
      ]
    },
    "variator": {
      "slots": 6, // the number of rollers
      // How far a roller's center is from the shaft's, as the front pulley closes from fully open.
      // Measure a point every 2 mm or so. Neighboring points must be at least 1 mm of travel apart,
      // and no gap in travel may be more than twice as long as a gap next to it.
      "ramp_shape": [
        { "travel_mm": 0, "roller_radius_mm": 28.0 },
        { "travel_mm": 2, "roller_radius_mm": 31.4 },
        { "travel_mm": 4, "roller_radius_mm": 34.3 },
        { "travel_mm": 7, "roller_radius_mm": 37.6 },
        { "travel_mm": 10, "roller_radius_mm": 40.1 },
        { "travel_mm": 13, "roller_radius_mm": 42.1 }
      ]
    },
    // The diameters and the belt's length are measured along the belt's cords.
    "pulleys": {
      "front": { "min_diameter_mm": 46, "max_diameter_mm": 100 },
      "rear": { "min_diameter_mm": 70, "max_diameter_mm": 122 },
      "center_distance_mm": 250,
      "groove_degrees": 28, // the whole angle between a pulley's two faces
      "belt_length_mm": 765
    },
    "belt_friction": 0.3, // use less for a glazed or dusty belt
    // The slanted slots in the rear pulley. The angle is from its face, so 90 is a straight slot.
    "torque_cam": { "degrees": 45, "radius_mm": 26 },
    "chassis": {
      "mass_kg": 95, // with fuel, and without the rider
      "wheel_diameter_mm": 510,
      "final_drive": 10.2, // the rear pulley's turns for each turn of the wheel
      "efficiency": 0.82, // of the belt and the gears together
      "drag_area_m2": 0.6, // the drag coefficient times the frontal area
      "rolling_resistance": 0.02
    }
  },

  "duty": {
    "rider_kg": 68,
    "passenger_kg": 75,
    "top_speed_kmh": 90, // the belt and the engine are checked up to this speed
    // The steepest ramp. With a passenger, it has to pull away there and reach this speed.
    "climb": { "grade_percent": 22, "speed_kmh": 25 },
    // Typical riding, which decides the fuel figure. A share is of the distance.
    // load_kg, grade_percent and acceleration_m_s2 are 0 if they're left out.
    "rides": [
      { "name": "to a pickup", "share": 30, "speed_kmh": 40 },
      { "name": "with a fare", "share": 40, "speed_kmh": 35, "load_kg": 65 },
      { "name": "pulling away", "share": 10, "speed_kmh": 20, "load_kg": 65, "acceleration_m_s2": 0.8 },
      { "name": "flyover", "share": 5, "speed_kmh": 40, "load_kg": 65, "grade_percent": 6 },
      { "name": "main road", "share": 15, "speed_kmh": 60 }
    ]
  },

  "stock": {
    // A set has one roller for every slot. grams is the weight of one roller.
    // Only swap needs the prices. Money is whole, in any one currency.
    "rollers": [
      { "grams": 8, "sets": 2, "price": 55000 },
      { "grams": 10, "sets": 3, "price": 55000 },
      { "grams": 12, "sets": 4, "price": 60000 },
      { "grams": 13, "sets": 0 },
      { "grams": 15, "sets": 5, "price": 65000 },
      { "grams": 18, "sets": 1, "price": 80000 }
    ],
    // The preload is the spring's push as fitted, with the rear pulley shut.
    "springs": [
      { "name": "soft", "preload_n": 130, "rate_n_per_mm": 4, "price": 70000 },
      { "name": "standard", "preload_n": 260, "rate_n_per_mm": 7, "price": 75000 },
      { "name": "1500rpm", "preload_n": 340, "rate_n_per_mm": 9, "price": 110000 },
      { "name": "2000rpm", "preload_n": 430, "rate_n_per_mm": 11, "price": 120000 }
    ]
  },

  // Only swap needs the rest. These are the parts that the rider arrives with, which needn't be in
  // stock. The rollers repeat around the pulley, so [12, 15] would alternate two weights.
  "fitted": { "rollers": [13], "spring": { "preload_n": 260, "rate_n_per_mm": 7 } },
  // Labor is paid once for a swap, and km is how far the parts will be ridden.
  "costs": { "fuel_per_l": 10000, "labor": 35000, "km": 20000 }
}
