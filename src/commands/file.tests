// The mistakes in a file that stop every command.
import server/scenarios { CommandResult, run_command }
import ../drafts { Draft, bare, example }
import ../main { refused, with_sheet }

const spaced_show: Str = embed "../../test/expected/spaced_show.txt"
const too_close: Str = "neighboring points must be at least 1 mm of travel apart"
const too_uneven: Str = "no gap in travel may be more than twice as long as a gap next to it"

type Nudge = Int where -1 <= it <= 1
type Halves = Int where 1 <= it <= 8

// Each is a whole number of half millimeters or a hundredth off one, so many are on a rule's edge.
type Gaps = List<(Halves, Nudge)> where 1 <= it.size <= 6

test "a missing or mistaken file is reported" with scenarios {
  with_sheet(Draft { text: "\{}" }, () => {
    expect run_command("show nowhere --rollers 12 --spring soft")
      == refused("nowhere: no such file or folder")
    expect run_command("show ojek.json --rollers 12 --spring soft")
      == refused("ojek.json: scooter: is needed")
  })
}

test "a misspelled name is refused, so that a passenger isn't left behind" with scenarios {
  with_sheet(bare().without("duty.rides[1].load_kg").add("duty.rides[1].laod_kg", 65), () => {
    expect run_command("rank ojek.json")
      == refused("ojek.json: duty.rides[1].laod_kg: isn't allowed here. Did you mean load_kg?")
  })
}

test "a mistake in what's fitted stops every command" with scenarios {
  with_sheet(example().fitting("8, 10, 12, 15"), () => {
    expect run_command("{each("rank", "swap", "show --rollers 12 --spring soft")} ojek.json")
      == refused("ojek.json: fitted.rollers: 4 weights can't be repeated to fill 6 slots")
  })
}

test "uneven ramp points stop every command, even past the pulley's reach" with scenarios {
  points = each([(0.0, 28.0), (1.0, 31.0), (13.0, 43.0)], [(0.0, 28.0), (13.0, 41.0), (14.0, 41.2)])
  with_sheet(example().with_ramp(points), () => {
    expect run_command("{each("rank", "swap", "show --rollers 8 --spring 2000rpm")} ojek.json")
      == refused("ojek.json: scooter.variator.ramp_shape: {too_uneven}")
  })
}

test "ramp points that are close together stop every command" with scenarios {
  points = List.filled_by(53, quarters => {
    x = F64(quarters) / 4.0
    (x, 28.0 + 1.7 * x - 0.0473 * x * x)
  })

  with_sheet(example().with_ramp(points), () => {
    expect run_command("{each("rank", "swap", "show --rollers 18")} ojek.json")
      == refused("ojek.json: scooter.variator.ramp_shape: {too_close}")
  })
}

test "gaps of exactly 1 mm and exactly twice are allowed, and show the overspeed" with scenarios {
  points = [(0.0, 28.0), (1.0, 31.0), (3.0, 33.0), (7.0, 37.0), (11.0, 41.0), (13.0, 43.0)]
  with_sheet(example().with_ramp(points), () => {
    expect run_command("show ojek.json --rollers 8 --spring 2000rpm --step 30")
      == CommandResult { exit_code: 1, stdout: spaced_show }
  })
}

test "a ramp is refused just when its spacing breaks a rule, and the message gives that rule" (
  drawn: Gaps,
) {
  gaps = drawn.map(((halves, nudge)) => 50 * halves + nudge)
  points = List.filled_by(gaps.size + 1, at => (F64(gaps[..at].sum()) / 100.0, 28.0 + F64(at)))

  var broken = List<Str>()
  for at, gap in gaps {
    if gap < 100 { broken.push(too_close) }
    for beside in [at - 1, at + 1] {
      if gaps.get(beside) is some(other) and gap > 2 * other { broken.push(too_uneven) }
    }
  }

  _ = example().with_ramp(points).load() catch e {
    expect broken.any(rule => e.message == "scooter.variator.ramp_shape: {rule}")
    return
  }

  expect broken == []
}
