// What `rollers swap --budget` takes, and what it changes.
import server/scenarios { CommandResult, run_command }
import ../drafts { example, replaced, small_shop }
import ../main { refused, rewrite_sheet, with_sheet }

const budget_exact: Str = embed "../../test/expected/budget_exact.txt"
const budget_short: Str = embed "../../test/expected/budget_short.txt"
const budget_zero: Str = embed "../../test/expected/budget_zero.txt"
const budget_rejected: Str = embed "../../test/expected/budget_rejected.txt"
const budget_free: Str = embed "../../test/expected/budget_free.txt"
const budget_largest: Str = embed "../../test/expected/budget_largest.txt"

test "a cost of exactly the budget is within it, and --top counts what's left" with scenarios {
  with_sheet(example(), () => {
    expect run_command("swap ojek.json --budget 100000 --top 3")
      == CommandResult { stdout: budget_exact }
  })
}

test "swap keeps what's fitted if the budget covers no swap that saves" with scenarios {
  with_sheet(example(), () => {
    expect run_command("swap ojek.json --budget 99999") == CommandResult { stdout: budget_short }
    expect run_command("swap ojek.json --budget 0") == CommandResult { stdout: budget_zero }
  })
}

test "rejected parts are swapped within the budget, and never kept for want of one" with scenarios {
  with_sheet(example().fitting("18"), () => {
    expect run_command("swap ojek.json --budget 90000") == CommandResult { stdout: budget_rejected }

    (budget, printed) = each((0, "0"), (89_999, "89,999"))
    expect run_command("swap ojek.json --budget {budget}") == CommandResult {
      exit_code: 1,
      stdout: "Fitted: 6 x 18 g, 1.995 L/100 km, REJECTED: can't climb the ramp\n"
        + "Budget: {printed}\n"
        + "Advice: nothing passes within the budget. The cheapest swap that passes costs 90,000.\n",
    }
  })
}

test "if only the budget is short, swap names the cheapest cost, whatever its total"
    with scenarios {
  with_sheet(example().fitting("13", 130, 4), () => {
    expect run_command("swap ojek.json --budget 109999") == CommandResult {
      exit_code: 1,
      stdout: "Fitted: 6 x 13 g, 1.985 L/100 km, REJECTED: slips the belt, can't climb the ramp\n"
        + "Budget: 109,999\n"
        + "Advice: nothing passes within the budget. The cheapest swap that passes costs 110,000.\n",
    }

    expect run_command("swap ojek.json --budget 110000").exit_code == 0
    expect run_command("swap ojek.json").stdout.lines()[4].words().get(2) != "110,000"
  })
}

test "a cheapest swap that's above the largest budget is named, and is listed only without a budget"
    with scenarios {
  with_sheet(small_shop().fitting("18").set("costs.labor", 100_000_000), () => {
    expect run_command("swap ojek.json --budget 100000000") == CommandResult {
      exit_code: 1,
      stdout: "Fitted: 6 x 18 g, 1.995 L/100 km, REJECTED: can't climb the ramp\n"
        + "Budget: 100,000,000\n"
        + "Advice: nothing passes within the budget. The cheapest swap that passes costs 100,060,000.\n",
    }

    expect run_command("swap ojek.json").stdout.contains("  100,060,000  ")
  })
}

test "if nothing passes at any price, swap says so on a budget too" with scenarios {
  with_sheet(example().on_grade(35), () => {
    expect run_command("swap ojek.json --budget 100000") == CommandResult {
      exit_code: 1,
      stdout: "Fitted: 6 x 13 g, 2.124 L/100 km, REJECTED: can't climb the ramp\n"
        + "Budget: 100,000\nAdvice: nothing passes.\n",
    }
  })
}

test "a swap that costs nothing fits a budget of 0" with scenarios {
  free = example().fitting("12").set("stock.rollers[4].price", 0).set("costs.labor", 0)
  with_sheet(free, () => {
    expect run_command("swap ojek.json --budget 0") == CommandResult { stdout: budget_free }
  })
}

test "a budget that covers everything only adds its line" with scenarios {
  with_sheet(example().up_to(60), () => {
    expect run_command("swap ojek.json --budget 100000000 --top 2")
      == CommandResult { stdout: budget_largest }
    expect run_command("swap ojek.json --top 2").stdout
      == replaced(budget_largest, "Budget: 100,000,000\n", "")
  })
}

test "a budget is whole money up to 100,000,000, without commas" with scenarios {
  with_sheet(example(), () => {
    for budget in ["100000001", "-1"] {
      expect run_command("swap ojek.json --budget {budget}")
        == refused("--budget must be 0 to 100000000 (see --help)")
    }

    for budget in ["99999.5", "100,000", "100.000", "100_000", "1e5", "lots", ""] {
      expect run_command("swap ojek.json --budget={budget}")
        == refused("--budget has to be an integer (see --help)")
    }

    expect run_command("swap ojek.json --budget 99999999999999999999")
      == refused("--budget is out of range (see --help)")
    expect run_command("swap ojek.json --budget")
      == refused("--budget needs a value after it: N (see --help)")
  })
}

test "only swap's command line takes a budget, and its help says so" with scenarios {
  with_sheet(example(), () => {
    expect run_command("swap --help").stdout.contains("--budget N  the most to spend on parts and")
    expect run_command("{each("rank", "show")} ojek.json --budget 100000")
      == refused("unknown option --budget (see --help)")

    rewrite_sheet(example().add("costs.budget", 100_000))
    expect run_command("swap ojek.json") == refused("ojek.json: costs.budget: isn't allowed here")
  })
}
