// The warning that a combination can go faster than it was checked.
import server/scenarios { CommandResult, run_command }
import ../drafts { bare, example, glazed }
import ../main { rewrite_sheet, with_sheet }

const warning_show: Str = embed "../../test/expected/warning_show.txt"
const warning_rank: Str = embed "../../test/expected/warning_rank.txt"
const warning_unlisted: Str = embed "../../test/expected/warning_unlisted.txt"
const raised_rank: Str = embed "../../test/expected/raised_rank.txt"
const rejected_show: Str = embed "../../test/expected/rejected_show.txt"

test "show warns if a combination that passes can go faster than it was checked" with scenarios {
  with_sheet(glazed(7000).up_to(72), () => {
    expect run_command("show ojek.json --rollers 8 --spring soft --step 30")
      == CommandResult { stdout: warning_show }
  })
}

test "rank warns for all that passed, listed or not, until the top speed is raised" with scenarios {
  stocked = bare().stocking([8, 18], ["1500rpm", "2000rpm"])
  with_sheet(stocked.up_to(60), () => {
    expect run_command("rank ojek.json --top 1") == CommandResult { stdout: warning_unlisted }
    rewrite_sheet(stocked.up_to(86))
    expect run_command("rank ojek.json") == CommandResult { stdout: raised_rank }
  })
}

test "a rejected combination has no part in the warning" with scenarios {
  with_sheet(glazed(6800).up_to(72), () => {
    expect run_command("rank ojek.json") == CommandResult { stdout: warning_rank }
    rewrite_sheet(bare().stocking([18], ["soft"]).up_to(75))
    expect run_command("show ojek.json --rollers 18 --spring soft --step 25")
      == CommandResult { exit_code: 1, stdout: rejected_show }
  })
}

test "the warning stops at 500 km/h, and that top speed gets none" with scenarios {
  // With no drag it gains at any speed, and its engine is stretched so as not to overspeed.
  sleek = bare()
    .stocking([18], ["1500rpm"])
    .set("scooter.chassis.drag_area_m2", 0)
    .set("scooter.engine.max_rpm", 50_000)
    .set("scooter.engine.curve[7].rpm", 50_000)

  top_speed_kmh = each(90, 499, 500)
  with_sheet(sleek.up_to(top_speed_kmh), () => {
    ran = run_command(each("rank ojek.json", "show ojek.json --rollers 18 --spring 1500rpm"))
    expect ran.exit_code == 0
    expect ran.stdout.contains("Warning") == (top_speed_kmh < 500)
    expect ran.stdout.ends_with("Raise top_speed_kmh to 500.\n") == (top_speed_kmh < 500)
  })
}

test "swap warns for a choice that passed but isn't listed" with scenarios {
  // The fitted rollers are too light to go as fast as others, and too dear to change.
  dear = example().fitting("8", 340, 9).set("costs.labor", 3_500_000)
  with_sheet(dear.up_to(60), () => {
    printed = run_command("swap ojek.json --top 1").stdout
    expect printed.contains("keep what's fitted") and printed.ends_with("top_speed_kmh to 86.\n")
    expect not run_command("show ojek.json").stdout.ends_with("to 86.\n")
  })
}

test "a choice that's over the budget has no part in the warning" with scenarios {
  // The fitted rollers are too light to go as fast as others.
  light = example().fitting("8", 340, 9)
  with_sheet(light.up_to(60), () => {
    expect run_command("swap ojek.json").stdout.ends_with("top_speed_kmh to 86.\n")
    expect run_command("swap ojek.json --budget 0").stdout.ends_with("top_speed_kmh to 84.\n")
    expect run_command("show ojek.json").stdout.ends_with("top_speed_kmh to 84.\n")

    rewrite_sheet(light.up_to(84))
    expect run_command("swap ojek.json").stdout.contains("Warning")
    expect not run_command("swap ojek.json --budget 0").stdout.contains("Warning")
  })
}
