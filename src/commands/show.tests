// What `rollers show` prints, and which parts it takes.
import server/scenarios { CommandResult, run_command }
import ../drafts { bare, example, glazed, mixed, replaced }
import ../main { refused, with_sheet }
import ../ranking { Ranking }

const expected_show: Str = embed "../../test/expected/show.txt"
const cruise_show: Str = embed "../../test/expected/cruise_show.txt"
const fitted_show: Str = embed "../../test/expected/fitted_show.txt"
const four_weights_show: Str = embed "../../test/expected/four_weights_show.txt"
const behind_show: Str = embed "../../test/expected/behind_show.txt"

test "show prints a combination's verdict, speeds and rides" with scenarios {
  with_sheet(example(), () => {
    expect run_command("show ojek.json --rollers 12,15 --spring standard --step 25")
      == CommandResult { stdout: expected_show }
  })
}

test "show says why a combination is rejected, and exits with 1" with scenarios {
  with_sheet(example().set("duty.rides[3].grade_percent", 16), () => {
    shown = run_command("show ojek.json --rollers 18 --spring soft")
    expect shown.exit_code == 1
    expect shown.stdout.contains("REJECTED: can't climb the ramp, can't keep up a ride\n")
    expect shown.stdout.contains("Fuel       no figure\n")
    expect shown.stdout.lines()
      .any(line => line.starts_with("flyover") and line.ends_with("can't keep up"))
  })
}

test "a ride that can't be kept up is reason enough, and the other rides keep their figures"
    with scenarios {
  steep = bare()
    .stocking([12], ["standard"])
    .set("duty.rides[3].speed_kmh", 60)
    .set("duty.rides[3].grade_percent", 12)

  with_sheet(steep, () => {
    expect run_command("show ojek.json --rollers 12 --spring standard --step 45")
      == CommandResult { exit_code: 1, stdout: behind_show }
  })
}

test "show takes four weights in eight slots, and a descent burns the no-load flow" with scenarios {
  hilly = bare()
    .stocking([5, 9, 14, 18.5], ["standard"])
    .set("scooter.variator.slots", 8)
    .push("duty.rides", `{"name": "downhill", "share": 5, "speed_kmh": 45, "grade_percent": -10}`)

  with_sheet(hilly, () => {
    expect run_command("show ojek.json --rollers 5,14,9,18.5 --spring standard --step 40")
      == CommandResult { stdout: four_weights_show }
  })
}

test "show gives each combination the verdict and figures that it has in the ranking"
    with scenarios {
  loaded = example().load()
  trials = Ranking(loaded.drive, loaded.duty, loaded.stock).trials
  expect trials.size == 76
  with_sheet(example(), () => {
    for trial in trials {
      grams = trial.fill.slots.map(weight => "{weight}").join(",")
      shown = run_command("show ojek.json --rollers {grams} --spring {trial.spring.name}")
      found = trial.verdict
      reasons = found.faults.map(fault => fault.label).join(", ")
      expect shown.exit_code == if reasons.is_empty() { 0 } else { 1 }

      lines = shown.stdout.lines()
      expect lines[3]
        == if reasons.is_empty() { "Verdict    passes" } else { "Verdict    REJECTED: {reasons}" }
      expect lines[4].starts_with("Engine     at most {found.most_rpm.rpm} rpm")
      expect lines[5].starts_with("Belt slip  at most {found.most_slip.slip}%")
      expect lines[6].starts_with("Climb      at least {found.least_climb.climb}%")
      if found.fuel is some(used) { expect lines[7].starts_with("Fuel       {used} L") }
    }
  })
}

test "a dip in the climb just before the clutch locks is found" with scenarios {
  with_sheet(example().set("duty.climb", `{"grade_percent": 28.3, "speed_kmh": 15}`), () => {
    shown = run_command("show ojek.json --rollers 12 --spring standard")
    expect shown.exit_code == 1
    expect shown.stdout.contains("REJECTED: can't climb the ramp\n")
    expect shown.stdout.contains("at least 28.2% with a passenger")
  })
}

test "show rejects an overspeed while cruising, and names the cruise" with scenarios {
  with_sheet(glazed(7000), () => {
    expect run_command("show ojek.json --rollers 8 --spring soft --step 30")
      == CommandResult { exit_code: 1, stdout: cruise_show }
  })
}

test "show rejects a belt that slips only while cruising, and names the cruise" with scenarios {
  // A limp spring lets a cruise shift far up, where the cam squeezes the belt less.
  var slow = glazed(9000)
    .up_to(40)
    .on_grade(5)
    .set("scooter.torque_cam.degrees", 25)
    .set("stock.springs[0].preload_n", 10)
    .set("stock.springs[0].rate_n_per_mm", 0)

  for ride in 0..5 { slow = slow.set("duty.rides[{ride}].speed_kmh", 20) }

  with_sheet(slow, () => {
    shown = run_command("show ojek.json --rollers 8 --spring soft")
    expect shown.exit_code == 1
    expect shown.stdout.lines()[3] == "Verdict    REJECTED: slips the belt"
    expect shown.stdout.lines()[5]
      == "Belt slip  at most 116.9% of its grip, cruising at 40 km/h (slips above 100%)"
  })
}

test "show refuses what can't be fitted from stock" with scenarios {
  with_sheet(example().without("fitted"), () => {
    expect run_command("show ojek.json --spring soft --rollers 13")
      == refused("no set of 13 g rollers is in stock")
    expect run_command("show ojek.json --spring soft --rollers 12,12,15")
      == refused("each weight must be spaced evenly around the pulley, and be there at least twice")
    expect run_command("show ojek.json --spring soft --rollers 8,10,12,15")
      == refused("4 weights can't be repeated to fill 6 slots")
    expect run_command("show ojek.json --spring soft --rollers 12,")
      == refused("--rollers takes weights from 0.1 to 1000 g, such as 12 or 12,13.5")
    expect run_command("show ojek.json --spring red --rollers 12")
      == refused("no spring is named red; the stock has soft, standard, 1500rpm, 2000rpm")
  })
}

test "of rollers that are both uneven and out of stock, the first slot at fault gives the reason"
    with scenarios {
  with_sheet(bare().stocking([12, 15], ["standard"]), () => {
    expect run_command("show ojek.json --spring standard --rollers {each("12,12,15", "12,12,14")}")
      == refused("each weight must be spaced evenly around the pulley, and be there at least twice")
    expect run_command("show ojek.json --spring standard --rollers {each("14,12,12", "14,14,12")}")
      == refused("no set of 14 g rollers is in stock")
  })
}

test "with nothing fitted, show needs both the rollers and the spring" with scenarios {
  with_sheet(example().without("fitted"), () => {
    expect run_command("show ojek.json") == refused("--rollers is needed (see --help)")
    expect run_command("show ojek.json --spring soft")
      == refused("--rollers is needed (see --help)")
    expect run_command("show ojek.json --rollers 12") == refused("--spring is needed (see --help)")
    expect run_command("show ojek.json --rollers 12 --spring fitted")
      == refused("no spring is named fitted; the stock has soft, standard, 1500rpm, 2000rpm")
  })
}

test "show defaults to what's fitted, which needn't be in stock" with scenarios {
  with_sheet(example(), () => {
    spring = each("", " --spring fitted")
    expect run_command("show ojek.json --rollers 13,18 --step 30{spring}")
      == CommandResult { stdout: fitted_show }
    expect run_command("show ojek.json{spring}").stdout.starts_with(
      "Rollers    6 x 13 g, 78 g in all\nIn order   13 13 13 13 13 13\nSpring     fitted\n"
    )

    expect run_command("show ojek.json --spring standard").stdout
      == replaced(run_command("show ojek.json").stdout, "fitted", "standard")
  })
}

test "show takes no more of a weight than are fitted, unless it's in stock" with scenarios {
  with_sheet(mixed(), () => {
    expect run_command("show ojek.json --rollers 13,18 --spring fitted")
      == refused("no set of 13 g rollers is in stock, and only 2 are fitted")
    expect run_command("show ojek.json --rollers 14")
      == refused("no set of 14 g rollers is in stock")
    expect run_command("show ojek.json --rollers {each("13,15,18", "10,18")}").exit_code == 0
  })
}
