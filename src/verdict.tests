import ./belt { Friction }
import ./chassis { Chassis }
import ./drive { Newtons, Scooter, SpringRate, TorqueCam }
import ./duty { Percent, Ride }
import ./reference
import ./samples
import ./variator { RampPoint }

// The sample duty's ramp is 20%, up to 25 km/h.
fn reading(kmh: Speed, rpm: Int = 9000, slip: Percent = 100, climb: Percent = 20) -> Reading {
  Reading { kmh, ratio: 2.0, is_clutch_slipping: false, rpm, slip, climb }
}

fn faults_with(
  swept: Reading,
  ridden: Reading = reading(30),
  cruises: [Reading] = [],
) -> List<Fault> {
  duty = samples.duty()
  leg = Leg { ride: duty.rides[0], reading: ridden, l_per_100km: 2.0 }
  judge([reading(0), swept], [leg], cruises, 9000, duty).faults
}

test "a reading that's exactly on a limit passes, and one step past it doesn't" {
  expect faults_with(reading(25)) == []
  expect faults_with(reading(25, rpm: 9001)) == [:overspeeds]
  expect faults_with(reading(25, slip: 100.1)) == [:slips]
  expect faults_with(reading(25, climb: 19.9)) == [:cannot_climb]
  expect faults_with(reading(25.01, climb: 19.9)) == []
}

test "a ride counts for slip and engine speed, but its part throttle says nothing of climbing" {
  expect faults_with(reading(25), reading(10, 9001, 100.1, 0)) == [:slips, :overspeeds]
}

test "a cruise counts for slip and engine speed but not for climbing, and passes on a limit" {
  expect faults_with(reading(25), cruises: [reading(10, 9001, 100.1, 0)]) == [:slips, :overspeeds]
  expect faults_with(reading(25), cruises: [reading(10)]) == []
}

test "a cruise is named only if it's worse than the rest, and then it's the slowest such" {
  duty = samples.duty()
  leg = Leg { ride: duty.rides[0], reading: reading(30, 7000, 80), l_per_100km: 2.0 }
  swept = [reading(0, 3800, 90)]
  tied = judge(swept, [leg], [reading(10, 7000, 90)], 9000, duty)
  expect tied.most_rpm.kmh == 30 and tied.most_slip.kmh == 0

  cruises = [reading(10, 7000, 90), reading(11, 7001, 90.1), reading(12, 7001, 90.1)]
  worse = judge(swept, [leg], cruises, 9000, duty)
  expect worse.most_rpm.kmh == 11 and worse.most_slip.kmh == 11
}

test "each fault comes from the tune that a mechanic would expect" {
  drive = Drive(samples.scooter())
  duty = samples.duty()
  expect try_out(drive, duty, samples.tune(90)).faults == []
  expect try_out(drive, duty, samples.tune(48)).faults == [:overspeeds]
  expect try_out(drive, duty, samples.tune(180)).faults == [:cannot_climb]

  oily = Drive(Scooter { ..samples.scooter(), belt_friction: 0.2 })
  expect try_out(oily, duty, samples.tune(60)).faults == [:slips]

  // A limp spring leaves the belt so slack that the rollers also shift up on the ramp.
  limp = try_out(drive, duty, samples.tune(72, 5))
  expect limp.faults == [:slips, :cannot_climb] and limp.least_climb.ratio < drive.lowest().ratio()

  flyover = Ride { name: "flyover", share: 1.0, speed_kmh: 80, grade_percent: 8 }
  expect try_out(drive, Duty { ..duty, rides: [flyover] }, samples.tune(90)).faults
    == [:falls_behind]
}

type TotalGrams = Int where 40 <= it <= 170
type Preload = Int where 1 <= it <= 600

test "a tune that passes is safe at speeds and throttles that weren't read" (
  grams: TotalGrams,
  preload: Preload,
) {
  drive = Drive(samples.scooter())
  tune = samples.tune(grams, preload)
  if not try_out(drive, samples.duty(), tune).faults.is_empty() { return }

  for step in 0..=300 {
    kmh = F64(step) * 0.3
    full = drive.settle(tune, kmh, :full)
    half = drive.settle(tune, kmh, :for_thrust(full.thrust_n / 2.0))
    expect max(full.rpm, half.rpm) <= 9000.0
    expect max(full.grip.used, half.grip.used) <= 1.0
    if kmh <= 25.0 {
      expect full.thrust_n >= drive.scooter.chassis.resistance_n(kmh, 140.0, 20.0, 0.0)
    }
  }
}

type AnyTotalGrams = F64 where 0.2 <= it <= 100_000.0

test "figures from anywhere in their ranges get a verdict, however absurd they are" (
  chassis: Chassis,
  torque_cam: TorqueCam,
  belt_friction: Friction,
  roller_grams: AnyTotalGrams,
  preload_n: Newtons,
  rate_n_per_mm: SpringRate,
) {
  drive = Drive(Scooter { ..samples.scooter(), chassis, torque_cam, belt_friction })
  found = try_out(drive, samples.duty(), Tune { roller_grams, preload_n, rate_n_per_mm })
  expect found.most_rpm.rpm > 0 and found.most_slip.slip > 0
  expect -100 <= found.least_climb.climb <= 100
  if found.fuel is some(used) { expect used > 0 }
}

// The ramp is weak at 5 mm, and the torque has a bump at 9,100 rpm. The pulley gets past the weak
// spot, but around 55.7 km/h the two meet, and hold it there.
test "an overspeed is found where a bump in the torque briefly holds a lower gear" {
  var scooter = samples.scooter()
  scooter.variator.ramp_shape = [
    RampPoint { travel_mm: 0, roller_radius_mm: 28 },
    RampPoint { travel_mm: 4, roller_radius_mm: 34.4 },
    RampPoint { travel_mm: 6, roller_radius_mm: 36 },
    RampPoint { travel_mm: 8, roller_radius_mm: 42.1 },
    RampPoint { travel_mm: 13, roller_radius_mm: 46.1 },
  ]

  samples.splice_torques(edit scooter, [(9000, 6.5), (9100, 7.0), (9200, 6.2)])
  drive = Drive(scooter)
  duty = Duty { ..samples.duty(), top_speed_kmh: 60 }
  tune = samples.tune(54, 310)
  expect sweep.read(drive, duty, tune, 55.76).rpm == 9122
  expect try_out(drive, duty, tune).faults == [:overspeeds]
}

test "the peak rpm and slip are the worst of full throttle, the rides and the cruises it holds" (
  seed: u64,
  slip: samples.SlipPercent,
) {
  set_time_limit(120s)
  rig = samples.near_slipping(samples.rig(seed), slip)
  (drive, duty, tune) = (Drive(rig.scooter), rig.duty, rig.tune)
  var readings = sweep.full_throttle(drive, duty, tune)
  for leg in fuel.legs(drive, duty, tune) { readings.push(leg.reading) }
  for speed_kmh in 1..=duty.top_speed_kmh {
    for load_kg in [0.0, duty.passenger_kg] {
      level = Ride { name: "level", share: 1.0, speed_kmh, load_kg }
      wanted_n = reference.road_load_n(rig.scooter, duty, level)
      state = drive.settle(tune, F64(speed_kmh), :for_thrust(wanted_n))
      if state.thrust_n > wanted_n - 1e-6 {
        readings.push(Reading(drive, duty, Speed(speed_kmh), state))
      }
    }
  }

  found = try_out(drive, duty, tune)
  expect readings.map(each => each.rpm).max() == found.most_rpm.rpm
  expect readings.map(each => each.slip).max() == found.most_slip.slip
}
