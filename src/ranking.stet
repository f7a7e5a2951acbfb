// Tries each stocked combination of rollers and spring, and ranks those that pass.
import parallel
import ./drive { Drive, Newtons, SpringRate, Tune }
import ./duty { Duty, Kmh, Name }
import ./fuel { Fuel }
import ./mixes
import ./money { Money }
import ./reach
import ./rollers { Fill }
import ./supply { Shelf }
import ./verdict { Fault, Verdict }

// The preload is the spring's push as fitted, with the rear pulley shut.
pub data Spring { name: Name, preload_n: Newtons, rate_n_per_mm: SpringRate, price: Money? = none }

pub type Springs = List<Spring>
  where it.size > 0, "needs at least one spring",
    Set.of(it.map(spring => spring.name)).size == it.size, "two springs have the same name"

pub type Shelves = List<Shelf>
  where it.any(shelf => shelf.sets > 0), "no set of rollers is in stock"

pub data Stock { rollers: Shelves, springs: Springs }

// The parts that a rider arrives with.
pub data Fitted { fill: Fill, spring: Spring }

pub data Trial {
  fill: Fill,
  spring: Spring,
  verdict: Verdict,
  needed_top_speed_kmh: Kmh,  // It's above the stated one if the trial passes, but can go faster.
}

pub fn tune(fill: Fill, spring: Spring) -> Tune {
  claim identical(result.roller_grams, F64(fill.total_grams()))
  claim result.preload_n == spring.preload_n and result.rate_n_per_mm == spring.rate_n_per_mm

  Tune {
    roller_grams: F64(fill.total_grams()),
    preload_n: spring.preload_n,
    rate_n_per_mm: spring.rate_n_per_mm,
  }
}

pub fn Trial.new(drive: Drive, duty: Duty, fill: Fill, spring: Spring) -> Trial {
  claim identical(result.fill, fill) and identical(result.spring, spring)
  claim identical(result.verdict, verdict.try_out(drive, duty, tune(fill, spring)))
  claim knows_its_reach(result, drive, duty)

  tried = tune(fill, spring)
  found = verdict.try_out(drive, duty, tried)
  needed_top_speed_kmh = if found.faults.is_empty() {
    reach.needed_top_speed(drive, duty, tried)
  } else {
    duty.top_speed_kmh
  }

  Trial { fill, spring, verdict: found, needed_top_speed_kmh }
}

// It passes, and still gains at a top speed that could be raised.
pub spec fn needs_warning(trial: Trial, drive: Drive, duty: Duty) -> Bool {
  opaque
  trial.passes()
    and duty.top_speed_kmh < 500
    and reach.gains(drive, duty, tune(trial.fill, trial.spring), duty.top_speed_kmh)
}

pub spec fn knows_its_reach(trial: Trial, drive: Drive, duty: Duty) -> Bool {
  (trial.needed_top_speed_kmh > duty.top_speed_kmh) == needs_warning(trial, drive, duty)
}

pub fn Trial.passes(self) -> Bool { @verdict.faults.is_empty() }

pub fn Trial.fuel(self) -> Fuel {
  @verdict.fuel else panic("only a trial that passes is ranked")
}

// Returns the trials by spring, and then by fill.
pub fn try_each(drive: Drive, duty: Duty, fills: [Fill], springs: [Spring]) -> List<Trial> {
  claim every trial in result {
    (any fill in fills { identical(trial.fill, fill) })
      and (any spring in springs { identical(trial.spring, spring) })
  }

  claim every trial in result {
    tune(trial.fill, trial.spring) returns _
      and verdict.try_out(drive, duty, tune(trial.fill, trial.spring)) returns _
      and identical(trial.verdict, verdict.try_out(drive, duty, tune(trial.fill, trial.spring)))
  }

  claim every trial in result { knows_its_reach(trial, drive, duty) }

  claim every spring in springs {
    every fill in fills {
      any trial in result {
        identical(trial.fill, fill) and identical(trial.spring, spring)
      }
    }
  }

  springs.flat_map(spring => parallel.map(fills, fill => Trial(drive, duty, fill, spring)))
}

// Puts the trials that pass in order of fuel use. Of two that use the same, the better climber
// comes first.
pub fn by_fuel(trials: [Trial]) -> List<Trial> {
  claim is_permutation(result, trials.filter(trial => trial.verdict.faults.is_empty()))
  claim every i in 0..result.size {
    every j in i..result.size { result[i].fuel() <= result[j].fuel() }
  }

  passing = trials.filter(trial => trial.passes())
  passing.sorted_by(trial => (trial.fuel(), -trial.verdict.least_climb.climb))
}

pub data Ranking { trials: List<Trial>, ranked: List<Trial> }

pub fn Ranking.new(drive: Drive, duty: Duty, stock: Stock) -> Ranking {
  // What's recommended came from stock, and wouldn't harm the rider.
  claim every trial in result.ranked {
    supply.is_from_stock(trial.fill.slots, drive.scooter.variator.slots, stock.rollers)
  }

  claim every trial in result.ranked {
    verdict.is_harmless(drive, duty, tune(trial.fill, trial.spring))
  }

  claim every trial in result.ranked {
    any spring in stock.springs { identical(trial.spring, spring) }
  }

  // Each is ranked by what its own rollers and spring use, or rejected for what's true of them.
  claim every trial in result.trials {
    trial.verdict.fuel == fuel.average(fuel.legs(drive, duty, tune(trial.fill, trial.spring)))
  }

  claim every trial in result.trials {
    every fault in trial.verdict.faults {
      verdict.is_true_of(fault, drive, duty, tune(trial.fill, trial.spring))
    }
  }

  claim every trial in result.trials { knows_its_reach(trial, drive, duty) }
  claim identical(result.ranked, by_fuel(result.trials))

  // Nothing that passed uses less fuel than the first.
  claim every trial in result.trials {
    if trial.passes() {
      result.ranked.size > 0 and result.ranked[0].fuel() <= trial.fuel()
    }
  }

  // Every stocked combination is tried, and one that has no fault is never left out.
  claim every spring in stock.springs {
    every fill in mixes.stocked_fills(drive.scooter.variator.slots, stock.rollers) {
      any trial in result.trials {
        identical(trial.fill, fill) and identical(trial.spring, spring)
      }
    }
  }

  claim every spring in stock.springs {
    every fill in mixes.stocked_fills(drive.scooter.variator.slots, stock.rollers) {
      (any fault: Fault { verdict.is_true_of(fault, drive, duty, tune(fill, spring)) })
        or any trial in result.ranked {
          identical(trial.fill, fill) and identical(trial.spring, spring)
        }
    }
  }

  fills = mixes.stocked_fills(drive.scooter.variator.slots, stock.rollers)
  trials = try_each(drive, duty, fills, stock.springs)

  // A trial's first fault is the one that's true of it. Naming it keeps the proof quick.
  prove every trial in trials {
    trial.passes()
      or verdict.is_true_of(trial.verdict.faults[0], drive, duty, tune(trial.fill, trial.spring))
  }

  Ranking { trials, ranked: by_fuel(trials) }
}
