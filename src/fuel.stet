// Runs a tune through the typical rides at part throttle, and adds up the fuel.
import ./drive { Drive, Tune }
import ./duty { Duty, Ride }
import ./numbers { whole }
import ./reading { Reading, Speed }

pub type Fuel = Decimal(3)  // In liters per 100 km.

// One ride with one tune. It has no fuel figure if the scooter can't keep it up.
pub data Leg { ride: Ride, reading: Reading, l_per_100km: F64? }

pub fn legs(drive: Drive, duty: Duty, tune: Tune) -> List<Leg> {
  claim result.size == duty.rides.size
  claim every at, ride in duty.rides { identical(result[at], leg(drive, duty, tune, ride)) }

  duty.rides.map(ride => leg(drive, duty, tune, ride))
}

pub fn leg(drive: Drive, duty: Duty, tune: Tune, ride: Ride) -> Leg {
  kmh = F64(ride.speed_kmh)
  carried_kg = duty.rider_kg + ride.load_kg
  thrust_n = drive.scooter.chassis.resistance_n(
    kmh,
    carried_kg,
    F64(ride.grade_percent),
    ride.acceleration_m_s2,
  )

  state = drive.settle(tune, kmh, :for_thrust(thrust_n))
  l_per_h = drive.scooter.engine.fuel_l_per_h(state.rpm, state.torque_nm)
  Leg {
    ride,
    reading: Reading(drive, duty, Speed(ride.speed_kmh), state),
    l_per_100km: if state.is_flat_out { none } else { 100.0 * l_per_h / kmh },
  }
}

// The fuel used over all the rides, each for its share of the distance.
pub fn average(legs: [Leg]) -> Fuel? {
  require legs.size > 0

  claim (result is none) == legs.any(leg => leg.l_per_100km is none)

  var liters = 0.0, shares = 0.0
  for leg in legs {
    liters += leg.ride.share * try leg.l_per_100km
    shares += leg.ride.share
  }

  rounded(liters / shares)
}

// It rounds up, so no figure is zero, and each has a km/L to go with it.
pub fn rounded(l_per_100km: F64) -> Fuel {
  claim F64(result.units) >= l_per_100km * 1000.0

  Fuel.units(whole((l_per_100km * 1000.0).ceil()))
}
