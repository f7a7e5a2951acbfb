// The command line. It reads the file, and prints the report.
import cli
import io
import system
import ./money { Money }
import ./numbers { Hundredths }
import ./ranking { Ranking, Spring, Trial }
import ./report
import ./rollers { Fill, Grams }
import ./sheet { Sheet }
import ./swap { Advice }
import ./verdict { Fault }

const max_input_bytes = 10_000_000

// Picks roller weights and a rear spring for a scooter's belt transmission.
type Command =
  | rank(file: cli.File, Rank)  // rank the stocked combinations by fuel use
  | show(file: cli.File, Show)  // show one combination at every speed
  | swap(file: cli.File, Swap)  // advise whether changing the fitted parts is worth its price
  | example                     // print a file to start from

data Rank {
  top: Positive = 10,  // how many to list
  rejected: Bool,      // list the rejected ones too
}

data Show {
  // grams per roller, repeated around the pulley: 12, or 12,15 to alternate (what's fitted by
  // default)
  rollers: Text?,
  spring: Text?,       // a spring in the stock, or fitted (the default)
  step: Positive = 5,  // the gap between rows
}

data Swap {
  top: Positive = 10,  // how many to list
  budget: Money?,      // the most to spend on parts and labor, in whole money without commas
}

type Positive = Int where 1 <= it <= 1_000_000

Command is cli.Cli
Rank is cli.Cli { top as "--top N" }
Swap is cli.Cli { top as "--top N", budget as "--budget N" }

Show is cli.Cli {
  rollers as "--rollers GRAMS", spring as "--spring NAME", step as "--step KMH"
}

data Answer { text: Text, is_rejected: Bool = false }
data Mistake { message: Text }

fn load(file: cli.File) -> Sheet {
  source = io.read(file.path(), max_bytes: max_input_bytes) catch e {
    if e.reason is not :too_large { fail Mistake { message: e.unquoted() } }
    fail Mistake { message: "{file}: is over the limit of {max_input_bytes.with_commas()} bytes" }
  }

  sheet.parse(source) catch e { fail Mistake { message: "{file}: {e.message}" } }
}

// The text ends with the warning for these trials, which is there just when one of them needs it.
spec fn warns_as_needed(text: Str, loaded: Sheet, trials: [Trial]) -> Bool {
  warning = report.warning(loaded, trials)
  text.ends_with(warning)
    and warning.is_empty()
      != trials.any(trial => ranking.needs_warning(trial, loaded.drive, loaded.duty))
}

fn rank(loaded: Sheet, options: Rank) -> Answer {
  claim warns_as_needed(
    result.text,
    loaded,
    Ranking(loaded.drive, loaded.duty, loaded.stock).trials,
  )

  found = Ranking(loaded.drive, loaded.duty, loaded.stock)
  Answer {
    text: report.ranks(loaded, found, options.top, options.rejected),
    is_rejected: found.ranked.is_empty(),
  }
}

fn parse_grams(word: Str) -> Grams? { Grams.of(try Hundredths.read(word.trim())) }

fn parse_pattern(text: Str) -> List<Grams> {
  text.split(',').map(word => {
    parse_grams(word) else fail Mistake {
      message: "--rollers takes weights from 0.1 to 1000 g, such as 12 or 12,13.5",
    }
  })
}

// Finds the rollers and the spring that the options name. Each defaults to what's fitted.
fn parts(loaded: Sheet, options: Show) -> (Fill, Spring) {
  claim if succeeds {
    loaded.supply().is_at_hand(result.0.slots, loaded.drive.scooter.variator.slots)
  }

  claim if succeeds {
    result.1.name == (options.spring else sheet.fitted_name)
      and ((loaded.fitted is some(fitted) and identical(result.1, fitted.spring))
        or any spring in loaded.stock.springs { identical(result.1, spring) })
  }

  if loaded.fitted is none {
    if options.rollers is none { fail Mistake { message: "--rollers is needed (see --help)" } }
    if options.spring is none { fail Mistake { message: "--spring is needed (see --help)" } }
  }

  slots = loaded.drive.scooter.variator.slots
  supply = loaded.supply()
  pattern = if options.rollers is some(text) { parse_pattern(text) } else { copy supply.fitted }
  fill = supply.fill(rollers.repeat(pattern, slots), slots) catch refusal {
    fail Mistake { message: refusal.message() }
  }

  name = options.spring else sheet.fitted_name
  if loaded.fitted is some(fitted) and name == fitted.spring.name { return (fill, fitted.spring) }

  springs = loaded.stock.springs
  spring = springs.first_where(stocked => stocked.name == name) else {
    names = springs.map(stocked => stocked.name).join(", ")
    fail Mistake { message: "no spring is named {name}; the stock has {names}" }
  }

  (fill, spring)
}

fn show(loaded: Sheet, options: Show) -> Answer {
  // It passes only a combination that's harmless, and rejects only one that has a fault.
  claim if parts(loaded, options) returns (fill, spring) {
    tune = ranking.tune(fill, spring)
    succeeds
      and if result.is_rejected {
        any fault: Fault { verdict.is_true_of(fault, loaded.drive, loaded.duty, tune) }
      } else {
        verdict.is_harmless(loaded.drive, loaded.duty, tune)
      }
  }

  // What it prints is that same trial.
  claim if parts(loaded, options) returns (fill, spring) {
    trial = Trial(loaded.drive, loaded.duty, fill, spring)
    succeeds
      and result.is_rejected != trial.passes()
      and result.text == report.details(loaded, trial, options.step)
      and warns_as_needed(result.text, loaded, [trial])
  }

  (fill, spring) = parts(loaded, options)
  trial = Trial(loaded.drive, loaded.duty, fill, spring)
  Answer { text: report.details(loaded, trial, options.step), is_rejected: not trial.passes() }
}

fn advise(loaded: Sheet, options: Swap) -> Answer {
  claim if loaded.for_swap() returns (fitted, costs) {
    advice = Advice(loaded.drive, loaded.duty, loaded.stock, fitted, costs, options.budget)
    succeeds
      and result.is_rejected == advice.ranked.is_empty()
      and warns_as_needed(result.text, loaded, advice.trials())
  }

  (fitted, costs) = loaded.for_swap()
  advice = Advice(loaded.drive, loaded.duty, loaded.stock, fitted, costs, options.budget)
  Answer {
    text: report.choices(loaded, advice, costs, options.budget, options.top),
    is_rejected: advice.ranked.is_empty(),
  }
}

fn run(command: Command) -> Answer {
  match command {
    :rank(file, options) => rank(load(file), options)
    :show(file, options) => show(load(file), options)
    :swap(file, options) => advise(load(file), options) catch sheet.Invalid(e) {
      fail Mistake { message: "{file}: {e.message}" }
    }
    :example => Answer { text: sheet.example }
  }
}

// Prints the answer, and returns the exit code.
fn print(answer: Answer) -> u8 {
  io.with_stdout(add => add(answer.text)) catch e {
    return io.report(3, "rollers: the output is incomplete: {e}")
  }

  if answer.is_rejected { 1 } else { 0 }
}

fn main() -> u8 {
  // If the library printed the help, losing it would end the program with 101.
  command = cli.read<Command>("rollers", prints_help: false) catch e {
    if e.reason is not :help { return cli.report(e) }
    return print(Answer { text: e.help.map(line => "{line.unquoted()}\n").join("") })
  }

  answer = run(command) catch e {
    return io.report(2, "rollers: {system.unquoted_line(e.message)}")
  }

  print(answer)
}
