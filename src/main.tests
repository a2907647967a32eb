// These tests run the real main on a simulated machine. command_tests/ has a file of such tests for
// each of the command's other jobs, and the helpers that they share are here.
import server/scenarios { CommandResult, read_file, run_command, start_command }
import ./fixtures { goose, house, partial_seam }
import ./printout { Printout }

pub const goose_pattern: Str = embed "../test/goose.out"
const house_pattern: Str = embed "../test/house.out"

// Pages that were saved long ago begin like this, so it doesn't follow the program's own constant.
pub const old_opening =
  "<!doctype html>\n<meta charset=\"utf-8\">\n<title>Foundation pattern</title>\n"

pub fn with_tool(scene: fn()) {
  scenarios.run(main, autostart: false, files: [("goose", goose), ("house", house)], scene)
}

pub fn saved_page(path: Str = "page") -> Text { read_file(path) else panic("it was saved") }

pub fn saved_printout(path: Str = "page") -> Printout { Printout.new(saved_page(path)) }

pub fn refusal_of(path: Str) -> CommandResult {
  stderr = "quilt: --html would overwrite \"{path}\", which isn't a saved pattern\n"
  CommandResult { exit_code: 2, stderr }
}

pub fn bad_first(name: Str, why: Str) -> CommandResult {
  CommandResult { exit_code: 2, stderr: "quilt: --first \"{name}\": {why}\n" }
}

test "a block is read from a file or from standard input" with scenarios {
  with_tool(() => {
    expect run_command("goose") == CommandResult { stdout: goose_pattern }
    expect run_command("", input: goose) == CommandResult { stdout: goose_pattern }
  })
}

test "a block of several sections has a joining order" with scenarios {
  with_tool(() => {
    expect run_command("house") == CommandResult { stdout: house_pattern }
  })
}

test "a block with no order exits with 1, and names the troublesome patches" with scenarios {
  stderr = """
    quilt: this block can't be sewn with straight seams alone
    No straight line divides these patches: "top", "right", "bottom", "left", "center"
      Try splitting "bottom" along the line through 3,0 and 3,2.

    """
  with_tool(() => {
    expect run_command("", input: partial_seam) == CommandResult { exit_code: 1, stderr }
  })
}

test "bad input exits with 2" with scenarios {
  with_tool(() => {
    expect run_command("x")
      == CommandResult { exit_code: 2, stderr: "quilt: \"x\": no such file or folder\n" }
    expect run_command("", input: "block 1 1")
      == CommandResult { exit_code: 2, stderr: "quilt: the drawing has no patches\n" }
    expect run_command("--unknown").exit_code == 2
  })
}

test "a drawing's color codes never reach the terminal" with scenarios {
  start = each("", "block ", "block 1 ", "block 1 1\n", "block 1 1\na: ", "block 1 1\na: 0,")
  end = each("", " 1", ": 0,0")
  with_tool(() => {
    result = run_command("", input: "{start}\u{1b}[8m{end}")
    expect result.exit_code == 2 and not result.stderr.contains("\u{1b}")
  })
}

test "a reader that goes away ends the tool with 141" with scenarios {
  with_tool(() => {
    process = start_command("goose")
    process.close_output()
    expect process.wait_for_exit(1m) == 141
  })
}
