import ./drive { Scooter }
import ./duty { Ride }
import ./engine { Engine, Point }
import ./reference
import ./rollers { Grams }
import ./samples
import ./sheet

const springs: Springs = [
  Spring { name: "standard", preload_n: 330.0, rate_n_per_mm: 8.0 },
  Spring { name: "worn out", preload_n: 5.0, rate_n_per_mm: 1.0 },
  Spring { name: "stiff", preload_n: 450.0, rate_n_per_mm: 11.0 },
]

fn stock_of(weights: [Grams]) -> Stock {
  Stock { rollers: weights.map(grams => Shelf { grams, sets: 1 }), springs }
}

test "each fill is tried with each spring, and the heaviest that passes uses least fuel" {
  ranking = Ranking(Drive(samples.scooter()), samples.duty(), stock_of([8, 16]))
  expect ranking.trials.size == 9
  expect ranking.ranked.map(trial => "{trial.fill.total_grams()} {trial.spring.name}")
    == ["96.00 standard", "96.00 stiff", "72.00 standard", "72.00 stiff"]
}

type Weight = Int where 7 <= it <= 28

test "no evenly spaced combination beats the first" (a: Weight, b: Weight, c: Weight) {
  set_time_limit(120s)
  drive = Drive(samples.scooter())
  var best = List<Fuel>()
  for grams in Set.of([6 * a, 6 * b, 6 * c, 3 * (a + b), 3 * (a + c), 3 * (b + c)]).keys()
      + if a != b and b != c and a != c { [2 * (a + b + c)] } else { [] } {
    for spring in springs {
      tried = Tune {
        ..samples.tune(grams),
        preload_n: spring.preload_n,
        rate_n_per_mm: spring.rate_n_per_mm,
      }

      found = verdict.try_out(drive, samples.duty(), tried)
      if found.faults.is_empty() and found.fuel is some(used) { best.push(used) }
    }
  }

  ranking = Ranking(drive, samples.duty(), stock_of([Grams(a), Grams(b), Grams(c)]))
  expect ranking.ranked.first().map(trial => trial.fuel()) == best.min()
}

test "on equal fuel the better climber is first, and after that the order is kept" {
  var trials = Ranking(Drive(samples.scooter()), samples.duty(), stock_of([14, 16])).trials
  trials.truncate(3)
  for at, edit trial in trials {
    trial.verdict.fuel = 2
    trial.verdict.least_climb.climb = if at == 1 { 30 } else { 25 }
  }

  expect by_fuel(trials).map(trial => trial.fill.total_grams()) == [90, 84, 96]
  expect by_fuel([]).is_empty()
}

test "the example is ranked by the fuel that the plain solver gives each combination" {
  example = sheet.parse(sheet.example)
  ranked = Ranking(example.drive, example.duty, example.stock).ranked
  expect ranked.size == 54
  for trial in ranked {
    own = Tune {
      roller_grams: trial.fill.slots.sum(grams => F64(grams)),
      preload_n: trial.spring.preload_n,
      rate_n_per_mm: trial.spring.rate_n_per_mm,
    }

    // The figure is rounded up, and the gear is only found to a millionth of the travel.
    expect reference.l_per_100km(example.drive.scooter, example.duty, own) is some(plain)
      and -1e-5 < F64(trial.fuel()) - plain < 0.001 + 1e-5
  }
}

type ClutchRpm = Int where 3000 <= it <= 5000
type RideKmh = Int where 10 <= it <= 60
type LoadKg = Int where 0 <= it <= 100

// The same engine, as measured by someone who began at the clutch's speed.
fn from_clutch_up(whole: Engine) -> Engine {
  rpm = F64(whole.clutch_rpm)
  torque_nm = whole.full_torque_nm(rpm)
  first = Point {
    rpm: whole.clutch_rpm,
    torque_nm,
    full_throttle_l_per_h: whole.fuel_l_per_h(rpm, torque_nm),
    no_load_l_per_h: whole.fuel_l_per_h(rpm, 0.0),
  }

  Engine { ..whole, curve: [first] + whole.curve.filter(point => point.rpm > first.rpm) }
}

test "without the foot of the engine's curve, the first pick is within 1% of the best" (
  clutch_rpm: ClutchRpm,
  speed_kmh: RideKmh,
  load_kg: LoadKg,
) {
  set_time_limit(120s)
  var scooter = samples.scooter()
  scooter.engine.clutch_rpm = clutch_rpm
  ride = Ride { name: "level", share: 1.0, speed_kmh, load_kg: F64(load_kg) }
  duty = Duty { ..samples.duty(), rides: [ride] }
  stock = stock_of([10, 16])

  whole = Drive(scooter)
  upper = Drive(Scooter { ..scooter, engine: from_clutch_up(scooter.engine) })
  best = Ranking(whole, duty, stock).ranked[0]
  pick = Ranking(upper, duty, stock).ranked[0]
  expect F64(Trial(whole, duty, pick.fill, pick.spring).fuel()) <= 1.01 * F64(best.fuel())
}
