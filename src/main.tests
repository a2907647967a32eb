// These tests run the real main on a simulated machine. command_tests/ has a file of such tests for
// each of the command's other jobs, and the helpers that they share are here.
import server/scenarios { CommandResult, read_file, run_command, start_command }
import ./fixtures { goose, house, partial_seam }
import ./printout { Printout }

pub const goose_pattern: Str = embed "../test/goose.out"
pub const house_pattern: Str = embed "../test/house.out"
const flag_pattern: Str = embed "../test/flag.out"
const bordered_pattern: Str = embed "../test/bordered-four-patch.out"

// Pages that were saved long ago begin like this, so it doesn't follow the program's own constant.
pub const old_opening =
  "<!doctype html>\n<meta charset=\"utf-8\">\n<title>Foundation pattern</title>\n"

pub fn with_tool(scene: fn()) {
  scenarios.run(main, autostart: false, files: [("goose", goose), ("house", house)], scene)
}

pub fn saved_page(path: Str = "page") -> Text { read_file(path) else panic("it was saved") }

pub fn saved_printout(path: Str = "page") -> Printout { Printout.new(saved_page(path)) }

pub fn refusal_of(path: Str) -> CommandResult {
  stderr = "quilt: --html would overwrite \"{path}\", which isn't a saved pattern\n"
  CommandResult { exit_code: 2, stderr }
}

pub fn bad_first(name: Str, why: Str) -> CommandResult {
  CommandResult { exit_code: 2, stderr: "quilt: --first \"{name}\": {why}\n" }
}

test "a block is read from a file or from standard input" with scenarios {
  with_tool(() => {
    expect run_command("goose") == CommandResult { stdout: goose_pattern }
    expect run_command("", input: goose) == CommandResult { stdout: goose_pattern }
  })
}

test "a drawing may have Windows line ends, spare points and outlines either way" with scenarios {
  flag = "# A flag\r\nblock 4 2\r\n\r\nred: 0,0 0,2 1,0 0,0  # drawn the other way round\r\n"
    + "blue: 1,0 2,0 4,0 4,2 4,2 0,2\r\n"
  with_tool(() => {
    expect run_command("", flag) == CommandResult { stdout: flag_pattern }
  })
}

test "a block of several sections has a joining order" with scenarios {
  with_tool(() => {
    expect run_command("house") == CommandResult { stdout: house_pattern }
  })
}

test "a patch that can only go on after a join is a section by itself" with scenarios {
  bordered = """
    block 3 3
    red: 0,0 1,0 1,1 0,1
    white: 1,0 2,0 2,1 1,1
    cream: 0,1 1,1 1,2 0,2
    blue: 1,1 2,1 2,2 1,2
    side: 2,0 3,0 3,2 2,2
    foot: 0,2 3,2 3,3 0,3
    """
  with_tool(() => {
    expect run_command("", bordered) == CommandResult { stdout: bordered_pattern }
  })
}

test "a block with no order exits with 1, and names the troublesome patches" with scenarios {
  stderr = """
    quilt: this block can't be sewn with straight seams alone
    No straight line divides these patches: "top", "right", "bottom", "left", "center"
      Try splitting "bottom" along the line through 3,0 and 3,2.

    """
  with_tool(() => {
    expect run_command("", input: partial_seam) == CommandResult { exit_code: 1, stderr }
  })
}

test "a patch with an inside corner has no order" with scenarios {
  with_tool(() => {
    result = run_command("", "block 2 2\nell: 0,0 2,0 2,1 1,1 1,2 0,2\ninset: 1,1 2,1 2,2 1,2\n")
    expect result.exit_code == 1 and result.stdout == ""
    expect result.stderr.contains(`"ell" has an inside corner at 1,1`)
  })
}

test "a split that's off the grid says how much to enlarge the drawing" with scenarios {
  envelope = """
    block 4 4
    flap: 0,0 4,0 2,3
    right: 4,0 4,4 2,3
    bottom: 4,4 0,4 2,3
    left: 0,4 0,0 2,3
    """
  with_tool(() => {
    result = run_command("", envelope)
    expect result.exit_code == 1 and result.stdout == ""
    expect result.stderr.contains("multiply the size and every point by 3")
  })
}

test "patches that overlap exit with 2" with scenarios {
  stderr = "quilt: \"light\" and \"dark\" overlap, from 0,0 to 2,0\n"
  with_tool(() => {
    expect run_command("", "block 2 2\nlight: 0,0 2,0 0,2\ndark: 0,0 2,0 2,2\n")
      == CommandResult { exit_code: 2, stderr }
  })
}

test "bad input exits with 2" with scenarios {
  with_tool(() => {
    expect run_command("x")
      == CommandResult { exit_code: 2, stderr: "quilt: \"x\": no such file or folder\n" }
    expect run_command("", input: "block 1 1")
      == CommandResult { exit_code: 2, stderr: "quilt: the drawing has no patches\n" }
    expect run_command("--unknown").exit_code == 2
  })
}

test "a drawing's color codes never reach the terminal" with scenarios {
  start = each("", "block ", "block 1 ", "block 1 1\n", "block 1 1\na: ", "block 1 1\na: 0,")
  end = each("", " 1", ": 0,0")
  with_tool(() => {
    result = run_command("", input: "{start}\u{1b}[8m{end}")
    expect result.exit_code == 2 and not result.stderr.contains("\u{1b}")
  })
}

test "a reader that goes away ends the tool with 141" with scenarios {
  with_tool(() => {
    process = start_command("goose")
    process.close_output()
    expect process.wait_for_exit(1m) == 141
  })
}
