// Tries each stocked combination of rollers and spring, and ranks those that pass.
import parallel
import ./drive { Drive, Newtons, SpringRate, Tune }
import ./duty { Duty, Name }
import ./fuel { Fuel }
import ./rollers { Fill, Shelf }
import ./verdict { Verdict }

// The preload is the spring's push as fitted, with the rear pulley shut.
pub data Spring { name: Name, preload_n: Newtons, rate_n_per_mm: SpringRate }

pub type Springs = List<Spring>
  where it.size > 0, "needs at least one spring",
    Set.of(it.map(spring => spring.name)).size == it.size, "two springs have the same name"

pub type Shelves = List<Shelf>
  where it.any(shelf => shelf.sets > 0), "no set of rollers is in stock"

pub data Stock { rollers: Shelves, springs: Springs }

pub data Trial { fill: Fill, spring: Spring, verdict: Verdict }

pub fn tune(fill: Fill, spring: Spring) -> Tune {
  Tune {
    roller_grams: F64(fill.total_grams()),
    preload_n: spring.preload_n,
    rate_n_per_mm: spring.rate_n_per_mm,
  }
}

pub fn Trial.new(drive: Drive, duty: Duty, fill: Fill, spring: Spring) -> Trial {
  Trial { fill, spring, verdict: verdict.try_out(drive, duty, tune(fill, spring)) }
}

pub fn Trial.passes(self) -> Bool { @verdict.faults.is_empty() }

pub fn Trial.fuel(self) -> Fuel {
  @verdict.fuel else panic("only a trial that passes is ranked")
}

// Returns the trials by spring, in the stock's order, and then from the lightest rollers up.
pub fn try_stock(drive: Drive, duty: Duty, stock: Stock) -> List<Trial> {
  claim every trial in result {
    rollers.is_from_stock(trial.fill.slots, drive.scooter.variator.slots, stock.rollers)
  }

  claim every trial in result {
    if trial.passes() {
      verdict.is_harmless(drive, duty, tune(trial.fill, trial.spring))
    }
  }

  fills = rollers.stocked_fills(drive.scooter.variator.slots, stock.rollers)
  stock.springs.flat_map(spring => parallel.map(fills, fill => Trial(drive, duty, fill, spring)))
}

// Puts the trials that pass in order of fuel use. Of two that use the same, the better climber
// comes first.
pub fn rank(trials: [Trial]) -> List<Trial> {
  claim is_permutation(result, trials.filter(trial => trial.verdict.faults.is_empty()))
  claim every i in 0..result.size {
    every j in i..result.size { result[i].fuel() <= result[j].fuel() }
  }

  passing = trials.filter(trial => trial.passes())
  passing.sorted_by(trial => (trial.fuel(), -trial.verdict.least_climb.climb))
}

pub data Ranking { trials: List<Trial>, ranked: List<Trial> }

pub fn Ranking.new(drive: Drive, duty: Duty, stock: Stock) -> Ranking {
  // What's recommended came from stock, and none of its full-throttle readings would harm the
  // rider.
  claim every trial in result.ranked {
    rollers.is_from_stock(trial.fill.slots, drive.scooter.variator.slots, stock.rollers)
  }

  claim every trial in result.ranked {
    verdict.is_harmless(drive, duty, tune(trial.fill, trial.spring))
  }

  claim identical(result.ranked, rank(result.trials))

  // Nothing that passed uses less fuel than the first.
  claim every trial in result.trials {
    if trial.passes() {
      result.ranked.size > 0 and result.ranked[0].fuel() <= trial.fuel()
    }
  }

  trials = try_stock(drive, duty, stock)
  Ranking { trials, ranked: rank(trials) }
}
