// What `rollers swap` advises with no budget.
import server/scenarios { CommandResult, run_command }
import ../drafts { example, mixed, small_shop }
import ../main { refused, with_sheet }

const expected_rank: Str = embed "../../test/expected/rank.txt"
const swap_saves: Str = embed "../../test/expected/swap_saves.txt"
const swap_keep: Str = embed "../../test/expected/swap_keep.txt"
const swap_rejected: Str = embed "../../test/expected/swap_rejected.txt"
const swap_mixed: Str = embed "../../test/expected/swap_mixed.txt"
const swap_no_fuel: Str = embed "../../test/expected/swap_no_fuel.txt"

test "swap advises the lowest total, and says what it saves, however few are listed"
    with scenarios {
  with_sheet(example(), () => {
    expect run_command("swap ojek.json --top 6") == CommandResult { stdout: swap_saves }
    expect run_command("swap ojek.json").stdout.lines().size == 4 + 10

    lines = run_command("swap ojek.json --top 1").stdout.lines()
    expect lines.size == 4 + 1 and lines[..2] == swap_saves.lines()[..2]
  })
}

test "swap keeps what's fitted if a swap would only break even" with scenarios {
  with_sheet(example().fitting("12, 15").set("costs.labor", 21_000), () => {
    expect run_command("swap ojek.json --top 6") == CommandResult { stdout: swap_keep }
  })
}

test "swap never keeps parts that are rejected, however frugal they are" with scenarios {
  with_sheet(example().fitting("15", 200, 6), () => {
    expect run_command("swap ojek.json --top 4") == CommandResult { stdout: swap_rejected }
  })
}

test "swap reuses fitted rollers, buys at the lowest price and ends with the warning"
    with scenarios {
  with_sheet(mixed(), () => {
    expect run_command("swap ojek.json --top 20") == CommandResult { stdout: swap_mixed }
  })
}

test "if nothing passes, swap lists nothing and exits with 1" with scenarios {
  with_sheet(example().fitting("60", 130, 4).on_grade(40), () => {
    expect run_command("swap ojek.json") == CommandResult {
      exit_code: 1,
      stdout: "Fitted: 6 x 60 g, no fuel figure, REJECTED: can't climb the ramp, can't keep up a ride\n"
        + "Advice: nothing passes.\n",
    }
  })
}

test "nothing pays back if what's fitted has no fuel figure" with scenarios {
  with_sheet(example().fitting("60", 130, 4), () => {
    lines = run_command("swap ojek.json").stdout.lines()
    expect lines[1] == "Advice: swap to #1, since what's fitted is rejected."
    expect lines.size == 4 + 10 and lines[4..].all(line => line.words().get(3) == "-")
  })
}

test "if neither fitted part will do, each choice pays for a spring and for every set in its mix"
    with scenarios {
  with_sheet(small_shop().fitting("60", 130, 4), () => {
    expect run_command("swap ojek.json --top 3") == CommandResult { stdout: swap_no_fuel }
  })
}

test "swap needs both sections and every stocked price, and rank is the same without them"
    with scenarios {
  field = each("fitted", "costs", "stock.rollers[4].price", "stock.springs[1].price")

  // A null counts as missing too.
  lacking = if field == "costs" { example().set(field, "null") } else { example().without(field) }
  with_sheet(lacking, () => {
    expect run_command("swap ojek.json") == refused("ojek.json: {field}: is needed for swap")
    expect run_command("rank ojek.json --top 3") == CommandResult { stdout: expected_rank }
  })
}
