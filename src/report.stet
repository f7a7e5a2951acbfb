// Words the results for a mechanic.
import unicode { Align }
import ./fuel { Fuel, Leg }
import ./money { Costs, Money }
import ./ranking { Ranking, Trial }
import ./reading { Reading }
import ./rollers { Fill }
import ./sheet { Sheet }
import ./swap { Advice, Choice }
import ./sweep
import ./verdict { Fault, Verdict }

// Lists the best `top` combinations, and counts the reasons for which others were rejected. Those
// are listed too if they're asked for, or if nothing passed.
pub fn ranks(sheet: Sheet, found: Ranking, top: Size, lists_rejected: Bool) -> Text {
  claim result.ends_with(warning(sheet, found.trials))

  ramp = sheet.duty.climb
  tried = found.trials.size.with_noun("combination", "combinations")
  var sections: List<Text> = [
    "{found.ranked.size.with_commas()} of {tried} passed.\n"
      + "Limits: {sheet.drive.scooter.engine.max_rpm} rpm, 100% belt slip, and a {ramp.grade_percent}% climb "
      + "at up to {ramp.speed_kmh} km/h with a passenger.\n",
  ]

  if found.ranked.size > 0 { sections.push(rank_table(found.ranked.first_items(top))) }

  rejected = found.trials.filter(trial => not trial.passes())
  if rejected.size > 0 {
    sections.push("Reasons for rejecting {rejected.size.with_commas()}\n{reason_table(rejected)}")
  }

  if rejected.size > 0 and (lists_rejected or found.ranked.is_empty()) {
    sections.push(rejected_table(rejected))
  }

  sections.join("\n") + warning(sheet, found.trials)
}

// A report's last paragraph, if any of these trials needs a higher top speed. Otherwise it's empty.
pub fn warning(sheet: Sheet, trials: [Trial]) -> Text {
  claim result.is_empty()
    == trials.all(trial => trial.needed_top_speed_kmh <= sheet.duty.top_speed_kmh)

  stated = sheet.duty.top_speed_kmh
  needed = trials.map(trial => trial.needed_top_speed_kmh).max() else return ""
  if needed <= stated { return "" }

  "\nWarning: checked only up to {stated} km/h, but it can go faster on a level road. "
    + "Raise top_speed_kmh to {needed}.\n"
}

const worst_heading: List<Text> = ["Peak rpm", "Belt slip", "Climb"]
const trial_heading: List<Text> = ["Rollers", "Total g", "Spring"] + worst_heading
const trial_alignments: List<Align> = [:left, :right, :left, :right, :right, :right]

fn trial_cells(trial: Trial) -> List<Text> {
  [fill_name(trial.fill), plain(trial.fill.total_grams()), trial.spring.name]
    + worst_cells(trial.verdict)
}

fn worst_cells(found: Verdict) -> List<Text> {
  ["{found.most_rpm.rpm}", "{found.most_slip.slip}%", "{found.least_climb.climb}%"]
}

fn rank_table(ranked: [Trial]) -> Text {
  var rows: List<List<Text>> = [["#", "L/100 km", "km/L"] + trial_heading]
  for at, trial in ranked {
    rows.push(["{at + 1}", "{trial.fuel()}", km_per_liter(trial.fuel())] + trial_cells(trial))
  }

  unicode.format_table(rows, [:right, :right, :right] + trial_alignments)
}

fn reason_table(rejected: [Trial]) -> Text {
  var rows = List<List<Text>>()
  for fault in Fault.all {
    count = rejected.count(trial => trial.verdict.faults.has(fault))
    if count > 0 { rows.push([fault.label, count.with_commas()]) }
  }

  unicode.format_table(rows, [:left, :right])
}

fn rejected_table(rejected: [Trial]) -> Text {
  rows = rejected.map(trial => trial_cells(trial) + [reasons(trial.verdict)])
  unicode.format_table([trial_heading + ["Rejected because it"]] + rows, trial_alignments)
}

// Describes what's fitted and any budget, says whether to swap it, and lists the best `top`
// choices.
pub fn choices(sheet: Sheet, advice: Advice, costs: Costs, budget: Money?, top: Size) -> Text {
  claim result.ends_with(warning(sheet, advice.trials()))

  fitted = advice.fitted
  used = if fitted.verdict.fuel is some(figure) { "{figure} L/100 km" } else { "no fuel figure" }
  opening = "Fitted: {fill_name(fitted.fill)}, {used}, {verdict_words(fitted)}\n"
    + (if budget is some(limit) { "Budget: {limit.with_commas()}\n" } else { "" })
    + "Advice: {advice_words(advice, costs)}\n"

  if advice.ranked.is_empty() { return opening }
  "{opening}\n{choice_table(advice.ranked.first_items(top), fitted, costs)}"
    + warning(sheet, advice.trials())
}

fn advice_words(advice: Advice, costs: Costs) -> Text {
  claim (result == "nothing passes.") == (advice.cheapest is none)

  cheapest = advice.cheapest else return "nothing passes."
  best = advice.ranked.first()
    else return "nothing passes within the budget. "
      + "The cheapest swap that passes costs {cheapest.cost.with_commas()}."

  if best.is_kept { return "keep what's fitted." }
  saving = advice.saving() else return "swap to #1, since what's fitted is rejected."
  "swap to #1, which saves {saving.with_commas()} over {costs.km.with_commas()} km."
}

fn choice_table(ranked: [Choice], fitted: Trial, costs: Costs) -> Text {
  heading: List<Text> = [
    "#", "Total", "Cost", "Pays back", "L/100 km", "Rollers", "Sets to buy", "Spring",
  ]
  var rows: List<List<Text>> = [heading + worst_heading]
  for at, choice in ranked {
    sets = choice.sets_to_buy.map(grams => "{plain(grams)} g")
    cells: List<Text> = [
      "{at + 1}",
      choice.total.with_commas(),
      choice.cost.with_commas(),
      pays_back(choice, fitted, costs),
      "{choice.trial.fuel()}",
      fill_name(choice.trial.fill),
      if sets.is_empty() { "none" } else { sets.join(", ") },
      choice.trial.spring.name,
    ]

    rows.push(cells + worst_cells(choice.trial.verdict))
  }

  unicode.format_table(rows, [
    :right,
    :right,
    :right,
    :right,
    :right,
    :left,
    :left,
    :left,
    :right,
    :right,
    :right,
  ])
}

fn pays_back(choice: Choice, fitted: Trial, costs: Costs) -> Text {
  if choice.is_kept { return "-" }
  before = fitted.verdict.fuel else return "-"
  km = costs.pays_back_km(choice.cost, before, choice.trial.fuel()) else return "never"
  "{km.with_commas()} km"
}

// Describes one combination: its verdict, its readings at every `step_kmh`, and its rides.
pub fn details(sheet: Sheet, trial: Trial, step_kmh: Int) -> Text {
  require step_kmh > 0

  claim result.starts_with(unicode.format_table(summary(sheet, trial), []))
  claim result.ends_with(warning(sheet, [trial]))

  tune = ranking.tune(trial.fill, trial.spring)
  swept = sweep.full_throttle(sheet.drive, sheet.duty, tune)
  shown = swept.filter(reading => {
    reading.kmh.units % (100 * step_kmh) == 0 or reading.kmh.units == 100 * sheet.duty.top_speed_kmh
  })

  unicode.format_table(summary(sheet, trial), [])
    + "\nAt full throttle\n{speed_table(shown)}"
    + "\nOn the typical rides\n{ride_table(fuel.legs(sheet.drive, sheet.duty, tune))}"
    + warning(sheet, [trial])
}

fn summary(sheet: Sheet, trial: Trial) -> List<List<Text>> {
  claim result.size > 3 and result[3].size == 2 and result[3][0] == "Verdict"
  claim (result[3][1] == "passes") == trial.verdict.faults.is_empty()
  claim trial.verdict.faults.is_empty() or result[3][1] == "REJECTED: {reasons(trial.verdict)}"

  found = trial.verdict
  (rpm, slip, climb) = (found.most_rpm, found.most_slip, found.least_climb)
  max_rpm = sheet.drive.scooter.engine.max_rpm
  ramp = sheet.duty.climb
  [
    ["Rollers", "{fill_name(trial.fill)}, {plain(trial.fill.total_grams())} g in all"],
    ["In order", trial.fill.slots.map(grams => plain(grams)).join(" ")],
    ["Spring", trial.spring.name],
    ["Verdict", verdict_words(trial)],
    ["Engine", "at most {rpm.rpm} rpm, {place(rpm)} (limit {max_rpm})"],
    ["Belt slip", "at most {slip.slip}% of its grip, {place(slip)} (slips above 100%)"],
    [
      "Climb",
      "at least {climb.climb}% with a passenger, up to {ramp.speed_kmh} km/h (needs {ramp.grade_percent}%)",
    ],
    [
      "Fuel",
      if found.fuel is some(used) {
        "{used} L/100 km, or {km_per_liter(used)} km/L"
      } else {
        "no figure"
      },
    ],
  ]
}

fn verdict_words(trial: Trial) -> Text {
  if trial.passes() { "passes" } else { "REJECTED: {reasons(trial.verdict)}" }
}

fn place(reading: Reading) -> Text {
  at = "at {plain(reading.kmh)} km/h"
  if reading.is_cruise { "cruising {at}" } else { at }
}

fn speed_table(readings: [Reading]) -> Text {
  heading: List<Text> = ["km/h", "Ratio", "rpm", "Belt slip", "Climb"]
  rows: List<List<Text>> = readings.map(reading => [
    plain(reading.kmh),
    reading.ratio.to_fixed(2),
    "{reading.rpm}",
    "{reading.slip}%",
    "{reading.climb}%",
    if reading.is_clutch_slipping { "clutch slipping" } else { "" },
  ])

  unicode.format_table([heading] + rows, [:right, :right, :right, :right, :right])
}

fn ride_table(legs: [Leg]) -> Text {
  heading: List<Text> = ["Ride", "km/h", "Ratio", "rpm", "Belt slip", "L/100 km"]
  rows: List<List<Text>> = legs.map(leg => [
    leg.ride.name,
    "{leg.ride.speed_kmh}",
    leg.reading.ratio.to_fixed(2),
    "{leg.reading.rpm}",
    "{leg.reading.slip}%",
    if leg.l_per_100km is some(used) { "{fuel.rounded(used)}" } else { "can't keep up" },
  ])

  unicode.format_table([heading] + rows, [:left, :right, :right, :right, :right, :right])
}

// Such as "3 x 12 g + 3 x 15 g".
fn fill_name(fill: Fill) -> Text {
  fill.weights()
    .map(grams => "{fill.slots.count(each => each == grams)} x {plain(grams)} g")
    .join(" + ")
}

fn reasons(found: Verdict) -> Text { found.faults.map(fault => fault.label).join(", ") }
fn km_per_liter(used: Fuel) -> Text { (100.0 / F64(used)).to_fixed(1) }
fn plain<D: Decimal>(number: D) -> Text { number.text().without_trailing_zeros() }
