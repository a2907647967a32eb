// Blocks that are too large to search in full, and the warning that they get.
import server/scenarios { CommandResult, run_command }
import ../main { bad_first, refusal_of, with_tool }
import ../units { draw_units }

const checkerboard_pattern: Str = embed "../../test/checkerboard.out"
const warning = "quilt: the search stopped early, so fewer sections may be possible\n"

fn long_border() -> Text {
  draw_units(2, 38, (_, row) => if row % 2 == 0 { :four_patch } else { :diamond })
}

fn checkerboard() -> Text {
  draw_units(6, 12, (column, row) => if (column + row) % 2 == 0 { :plain } else { :hourglass })
}

test "a long border gets the 76 sections that its rows add up to" with scenarios {
  set_time_limit(120s)
  with_tool(() => {
    expect run_command("", long_border()).stdout.lines()[0]
      == "Block 4 by 76: 342 patches in 76 sections."

    // These two are in one row.
    result = run_command("--first p18 --first p23", long_border())
    expect result == bad_first("p23", `"p18" is already named as the first patch of section E`)
  })
}

test "a checkerboard gets the fewest sections, or a warning" with scenarios {
  set_time_limit(120s)
  with_tool(() => {
    result = run_command("", checkerboard())
    expect result.exit_code == 0
    expect result.stdout.contains("180 patches in 36 sections") or result.stderr == warning
  })
}

test "a checkerboard keeps its pattern, though the search stops early" with scenarios {
  set_time_limit(120s)
  with_tool(() => {
    expect run_command("", checkerboard())
      == CommandResult { stdout: checkerboard_pattern, stderr: warning }
  })
}

test "the warning comes once with a pattern, and never without one" with scenarios {
  set_time_limit(120s)
  with_tool(() => {
    saved = run_command("--html page --first p0", checkerboard())
    expect saved.exit_code == 0 and saved.stderr == warning
    expect run_command("--html goose", checkerboard()) == refusal_of("goose")
  })
}
