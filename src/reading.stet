// The figures that are checked and printed at one road speed, whether at full throttle, on a ride
// or on a cruise.
import ./drive { Drive, State }
import ./duty { Duty, Percent }
import ./numbers { whole }

pub type Speed = Decimal(2)  // In km/h.

// Each figure that has a limit is rounded toward breaking it, so a verdict can go by the figures
// that are printed.
pub data Reading {
  kmh: Speed,
  ratio: F64,
  is_clutch_slipping: Bool,
  rpm: Int,
  slip: Percent,   // The share of the belt's grip that's in use. Above 100, it slips.
  climb: Percent,  // The steepest grade with a passenger.
  is_cruise: Bool = false,
}

pub fn Reading.new(drive: Drive, duty: Duty, kmh: Speed, state: State) -> Reading {
  claim result.kmh == kmh

  // No figure looks safer than the one that it's rounded from. The units are tenths of a percent.
  claim F64(result.rpm) >= state.rpm
  claim F64(result.slip.units) >= state.grip.used * 1000.0
  claim F64(result.climb.units)
    <= drive.scooter.chassis.steepest_percent(
      F64(kmh),
      duty.rider_kg + duty.passenger_kg,
      state.thrust_n,
    ) * 10.0

  Reading {
    kmh,
    ratio: state.gear.ratio(),
    is_clutch_slipping: state.is_clutch_slipping,
    rpm: whole(state.rpm.ceil()),
    slip: slip_percent(state.grip.used),
    climb: climb_percent(drive, duty, kmh, state.thrust_n),
  }
}

pub fn slip_percent(grip_used: F64) -> Percent { Percent.units(whole((grip_used * 1000.0).ceil())) }

pub fn climb_percent(drive: Drive, duty: Duty, kmh: Speed, thrust_n: F64) -> Percent {
  two_up_kg = duty.rider_kg + duty.passenger_kg
  rounded_down(drive.scooter.chassis.steepest_percent(F64(kmh), two_up_kg, thrust_n))
}

fn rounded_down(percent: F64) -> Percent {
  claim F64(result.units) <= percent * 10.0

  Percent.units(whole((percent * 10.0).floor()))
}
