// These helpers run the real main on a simulated machine. The tests in commands/ use them, a topic
// to a file. Here are the tests of the command line itself, and those that call main's functions.
import server/scenarios { CommandResult, run_command, write_file }
import ./drafts { Draft, bare, example, mixed }
import ./reference

const expected_help: Str = embed "../test/expected/help.txt"

type TopSpeed = Int where 60 <= it <= 100
type DragPercent = Int where 30 <= it <= 90
type RiderKg = Int where 40 <= it <= 110
type Weight = Int where 7 <= it <= 20
type Preload = Int where 100 <= it <= 300
type RampPercent = Int where 20 <= it <= 30
type Thousands = Int where 0 <= it <= 150

// Runs a test's commands on a machine that has this file as ojek.json.
pub fn with_sheet(draft: Draft, scene: fn()) {
  scenarios.run(main, autostart: false, files: [("ojek.json", draft.text)], scene)
}

pub fn rewrite_sheet(draft: Draft) { write_file("ojek.json", draft.text) }

pub fn refused(message: Str) -> CommandResult {
  CommandResult { exit_code: 2, stderr: "rollers: {message}\n" }
}

// Expects the warning that the plain solver gives for these trials, last and once, or else none.
fn expect_warning(printed: Str, loaded: Sheet, trials: [Trial]) {
  top = loaded.duty.top_speed_kmh
  passed =
    trials.filter(trial => trial.passes()).map(trial => ranking.tune(trial.fill, trial.spring))
  stops = passed.map(tune => reference.stops_gaining_kmh(loaded.drive.scooter, loaded.duty, tune))
  if stops.max() is some(kmh) and kmh > top {
    expect printed.count("Warning") == 1
    expect printed.ends_with(
      "\n\nWarning: checked only up to {top} km/h, but it can go faster on a level road. "
        + "Raise top_speed_kmh to {kmh}.\n"
    )
  } else {
    expect not printed.contains("Warning")
  }
}

test "help goes to standard output, and a mistaken command line doesn't" with scenarios {
  with_sheet(Draft { text: "" }, () => {
    expect run_command("--help") == CommandResult { stdout: expected_help }
    expect run_command("rank --help").stdout.starts_with("usage: rollers rank [options] FILE\n")
    expect run_command("") == refused("a command is needed (see --help)")
    expect run_command("rank") == refused("too few arguments for FILE: expected 1 (see --help)")
  })
}

test "example prints a file to start from" with scenarios {
  with_sheet(Draft { text: "" }, () => {
    expect run_command("example") == CommandResult { stdout: sheet.example }
  })
}

test "whatever passes and still gains at the top speed is warned of, and nothing else is" (
  top_speed_kmh: TopSpeed,
  drag: DragPercent,
  rider_kg: RiderKg,
  grams: Weight,
) {
  set_time_limit(120s)
  loaded = bare()
    .stocking([F64(grams)], ["standard", "2000rpm"])
    .up_to(top_speed_kmh)
    .set("scooter.chassis.drag_area_m2", "0.{drag}")
    .set("duty.rider_kg", rider_kg)
    .load()

  trials = Ranking(loaded.drive, loaded.duty, loaded.stock).trials
  expect_warning(rank(loaded, Rank { top: 1, rejected: true }).text, loaded, trials)
  for trial in trials {
    shown = show(loaded, Show { rollers: "{grams}", spring: trial.spring.name })
    expect_warning(shown.text, loaded, [trial])
  }
}

test "swap says that nothing passes only if no budget would do, and else names the least that would" (
  grams: Weight,
  preload_n: Preload,
  grade: RampPercent,
  labor: Thousands,
  budget: Thousands,
) {
  set_time_limit(120s)
  loaded = example()
    .fitting("{grams}", preload_n)
    .up_to(60)
    .on_grade(grade)
    .set("costs.labor", 1000 * labor)
    .set("stock.rollers[1].sets", 0)  // Fewer weights keep it quick.
    .set("stock.rollers[2].sets", 0)
    .load()

  answer = advise(loaded, Swap { budget: 1000 * budget })
  lines = answer.text.lines()
  is_incurable = advise(loaded, Swap { budget: none }).is_rejected
  expect (lines[2] == "Advice: nothing passes.") == is_incurable
  expect lines[2].contains("nothing passes") == answer.is_rejected
  if not answer.is_rejected { return }

  expect lines.size == 3  // There's no table and no warning.
  if is_incurable { return }

  named = lines[2].trim_suffix(".").cut_text(" costs ").1 else panic("it names no cost")
  cost = named.replace(",", "").to_int() else panic("the cost isn't a number")
  expect not advise(loaded, Swap { budget: cost }).is_rejected
  expect advise(loaded, Swap { budget: cost - 1 }).is_rejected
}

test "show passes every choice, with the fuel that swap gives it" {
  eight_slots = example().fitting("10, 13, 10, 15").set("scooter.variator.slots", 8)
  loaded = each(mixed(), eight_slots).load()
  (fitted, costs) = loaded.for_swap()
  ranked = Advice(loaded.drive, loaded.duty, loaded.stock, fitted, costs).ranked
  expect ranked.size >= 13
  for choice in ranked {
    grams = choice.trial.fill.slots.map(weight => "{weight}").join(",")
    shown = show(loaded, Show { rollers: grams, spring: choice.trial.spring.name })
    expect not shown.is_rejected and shown.text.contains("\nFuel       {choice.trial.fuel()} L")
  }
}
