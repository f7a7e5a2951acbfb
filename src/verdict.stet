// Decides whether a tune is rejected, from its readings.
import ./cruise
import ./drive { Drive, Tune }
import ./duty { Duty }
import ./fuel { Fuel, Leg }
import ./reading { Reading, Speed }
import ./sweep

pub table Fault | label: Str {
  slips         | "slips the belt"
  overspeeds    | "overspeeds the engine"
  cannot_climb  | "can't climb the ramp"
  falls_behind  | "can't keep up a ride"
}

// A tune's worst reading of each kind, and the faults that they show.
pub data Verdict {
  most_rpm: Reading,
  most_slip: Reading,
  least_climb: Reading,  // Of the readings up to the ramp's speed.
  fuel: Fuel?,
  faults: List<Fault>,
} where fuel is not none or not faults.is_empty()

// Whether any reading, at full throttle, on a ride or on a cruise, shows this fault.
pub spec fn is_shown(
  fault: Fault,
  swept: [Reading],
  legs: [Leg],
  cruises: [Reading],
  max_rpm: Int,
  duty: Duty,
) -> Bool {
  match fault {
    :slips => swept.any(reading => reading.slip > 100)
      or legs.any(leg => leg.reading.slip > 100)
      or cruises.any(reading => reading.slip > 100)
    :overspeeds => swept.any(reading => reading.rpm > max_rpm)
      or legs.any(leg => leg.reading.rpm > max_rpm)
      or cruises.any(reading => reading.rpm > max_rpm)
    :cannot_climb => swept.any(
      reading => reading.kmh.units <= 100 * duty.climb.speed_kmh
        and reading.climb < duty.climb.grade_percent
    )
    :falls_behind => legs.any(leg => leg.l_per_100km is none)
  }
}

// No reading is worse than the figures that are printed as "at most" and "at least".
pub spec fn is_worst(
  found: Verdict,
  swept: [Reading],
  legs: [Leg],
  cruises: [Reading],
  duty: Duty,
) -> Bool {
  (swept + legs.map(leg => leg.reading) + cruises).all(reading => {
    reading.rpm <= found.most_rpm.rpm and reading.slip <= found.most_slip.slip
  })
    and swept.all(reading => {
      reading.kmh.units > 100 * duty.climb.speed_kmh or reading.climb >= found.least_climb.climb
    })
}

pub fn judge(
  swept: [Reading],
  legs: [Leg],
  cruises: [Reading],
  max_rpm: Int,
  duty: Duty,
) -> Verdict {
  // A tune is given a fault if and only if some reading shows it.
  claim every fault: Fault {
    result.faults.has(fault) == is_shown(fault, swept, legs, cruises, max_rpm, duty)
  }

  claim result.fuel == fuel.average(legs)
  claim is_worst(result, swept, legs, cruises, duty)

  // The first of equal readings is kept, so a cruise is named only if it's worse than the rest.
  readings = swept + legs.map(leg => leg.reading) + cruises
  on_ramp = swept.filter(reading => reading.kmh <= Speed(duty.climb.speed_kmh))
  most_rpm = readings.max_by(reading => reading.rpm) else panic("a sweep has readings")
  most_slip = readings.max_by(reading => reading.slip) else panic("a sweep has readings")
  least_climb = on_ramp.min_by(reading => reading.climb) else panic("a sweep starts at rest")
  used = fuel.average(legs)

  var faults = List<Fault>()
  if most_slip.slip > 100 { faults.push(:slips) }
  if most_rpm.rpm > max_rpm { faults.push(:overspeeds) }
  if least_climb.climb < duty.climb.grade_percent { faults.push(:cannot_climb) }
  if used is none { faults.push(:falls_behind) }
  Verdict { most_rpm, most_slip, least_climb, fuel: used, faults }
}

// At every whole speed, and at each of the sweep's other readings, the belt holds, the engine stays
// within its limit and the scooter gets its passenger up the ramp. It also keeps up every ride,
// with the belt and the engine as safe, as they are on every cruise that it can hold.
pub spec fn is_harmless(drive: Drive, duty: Duty, tune: Tune) -> Bool {
  opaque
  max_rpm = drive.scooter.engine.max_rpm
  at_whole_speeds = every kmh in 0..=duty.top_speed_kmh {
    is_safe(sweep.read(drive, duty, tune, Speed.units(100 * kmh)), max_rpm, duty)
  }

  when_swept = every reading in sweep.full_throttle(drive, duty, tune) {
    is_safe(reading, max_rpm, duty)
  }

  on_rides = every ride in duty.rides {
    leg = fuel.leg(drive, duty, tune, ride)
    leg.reading.slip <= 100 and leg.reading.rpm <= max_rpm and leg.l_per_100km is not none
  }

  when_cruising = every kmh in 1..=duty.top_speed_kmh {
    cruise.is_safe(drive, tune, kmh, duty.rider_kg)
      and cruise.is_safe(drive, tune, kmh, duty.rider_kg + duty.passenger_kg)
  }

  at_whole_speeds and when_swept and on_rides and when_cruising
}

spec fn is_safe(reading: Reading, max_rpm: Int, duty: Duty) -> Bool {
  is_on_ramp = reading.kmh.units <= 100 * duty.climb.speed_kmh
  reading.slip <= 100
    and reading.rpm <= max_rpm
    and (reading.climb >= duty.climb.grade_percent or not is_on_ramp)
}

// The tune has this fault at some speed that it's asked to reach, on one of the rides or on a
// cruise that it can hold. This doesn't depend on the sweep.
pub spec fn is_true_of(fault: Fault, drive: Drive, duty: Duty, tune: Tune) -> Bool {
  opaque
  max_rpm = drive.scooter.engine.max_rpm
  match fault {
    :slips => (any reading: Reading {
      sweep.is_real(reading, drive, duty, tune) and reading.slip > 100
    })
      or (any ride in duty.rides { fuel.leg(drive, duty, tune, ride).reading.slip > 100 })
      or any reading: Reading {
        cruise.is_real(reading, drive, duty, tune) and reading.slip > 100
      }
    :overspeeds => (any reading: Reading {
      sweep.is_real(reading, drive, duty, tune) and reading.rpm > max_rpm
    })
      or (any ride in duty.rides { fuel.leg(drive, duty, tune, ride).reading.rpm > max_rpm })
      or any reading: Reading {
        cruise.is_real(reading, drive, duty, tune) and reading.rpm > max_rpm
      }
    :cannot_climb => any reading: Reading {
      sweep.is_real(reading, drive, duty, tune)
        and reading.kmh.units <= 100 * duty.climb.speed_kmh
        and reading.climb < duty.climb.grade_percent
    }
    :falls_behind => any ride in duty.rides {
      fuel.leg(drive, duty, tune, ride).l_per_100km is none
    }
  }
}

pub fn try_out(drive: Drive, duty: Duty, tune: Tune) -> Verdict {
  claim if result.faults.is_empty() { is_harmless(drive, duty, tune) }
  claim every fault in result.faults { is_true_of(fault, drive, duty, tune) }
  claim result.fuel == fuel.average(fuel.legs(drive, duty, tune))
  claim is_worst(
    result,
    sweep.full_throttle(drive, duty, tune),
    fuel.legs(drive, duty, tune),
    cruise.readings(drive, duty, tune),
    duty,
  )

  // No reason is left out, either.
  claim every fault: Fault {
    result.faults.has(fault) == is_shown(
      fault,
      sweep.full_throttle(drive, duty, tune),
      fuel.legs(drive, duty, tune),
      cruise.readings(drive, duty, tune),
      drive.scooter.engine.max_rpm,
      duty,
    )
  }

  swept = sweep.full_throttle(drive, duty, tune)
  cruises = cruise.readings(drive, duty, tune)
  judge(swept, fuel.legs(drive, duty, tune), cruises, drive.scooter.engine.max_rpm, duty)
}
