// These tests run the real main on a simulated machine.
import server/scenarios { CommandResult, read_file, run_command, start_command, write_file }

const goose: Str = embed "../examples/goose.txt"
const house: Str = embed "../examples/house.txt"
const partial_seam: Str = embed "../examples/partial-seam.txt"
const goose_pattern: Str = embed "../test/goose.out"
const house_pattern: Str = embed "../test/house.out"

fn with_tool(scene: fn()) {
  scenarios.run(main, autostart: false, files: [("goose", goose), ("house", house)], scene)
}

test "a block is read from a file or from standard input" with scenarios {
  with_tool(() => {
    expect run_command("goose") == CommandResult { stdout: goose_pattern }
    expect run_command("", input: goose) == CommandResult { stdout: goose_pattern }
  })
}

test "a block of several sections has a joining order" with scenarios {
  with_tool(() => {
    expect run_command("house") == CommandResult { stdout: house_pattern }
  })
}

test "a block with no order exits with 1, and names the troublesome patches" with scenarios {
  stderr = """
    quilt: this block can't be sewn with straight seams alone
    No straight line divides these patches: "top", "right", "bottom", "left", "center"
      Try splitting "bottom" along the line through 3,0 and 3,2.

    """
  with_tool(() => {
    expect run_command("", input: partial_seam) == CommandResult { exit_code: 1, stderr }
  })
}

test "bad input exits with 2" with scenarios {
  with_tool(() => {
    expect run_command("x")
      == CommandResult { exit_code: 2, stderr: "quilt: \"x\": no such file or folder\n" }
    expect run_command("", input: "block 1 1")
      == CommandResult { exit_code: 2, stderr: "quilt: the drawing has no patches\n" }
    expect run_command("--unknown").exit_code == 2
  })
}

test "a drawing's color codes never reach the terminal" with scenarios {
  start = each("", "block ", "block 1 ", "block 1 1\n", "block 1 1\na: ", "block 1 1\na: 0,")
  end = each("", " 1", ": 0,0")
  with_tool(() => {
    result = run_command("", input: "{start}\u{1b}[8m{end}")
    expect result.exit_code == 2 and not result.stderr.contains("\u{1b}")
  })
}

test "a reader that goes away ends the tool with 141" with scenarios {
  with_tool(() => {
    process = start_command("goose")
    process.close_output()
    expect process.wait_for_exit(1m) == 141
  })
}

test "--html saves a page as well" with scenarios {
  with_tool(() => {
    expect run_command("goose --html page") == CommandResult { stdout: goose_pattern }
    expect read_file("page") is some(page) and page.contains("It finishes 6 inches wide")
    expect run_command("goose --html page --width 7.5").exit_code == 0
    expect read_file("page") is some(wider) and wider.contains("It finishes 7.5 inches wide")
  })
}

test "a page never replaces the drawing, and isn't saved for a block with no order" with scenarios {
  with_tool(() => {
    expect run_command("goose --html ./goose")
      == CommandResult { exit_code: 2, stderr: "quilt: --html would overwrite the drawing\n" }
    expect run_command("--html goose", input: goose).exit_code == 2
    expect read_file("goose") == goose
    expect run_command("--html page", input: partial_seam).exit_code == 1
    expect read_file("page") is none
  })
}

fn refusal_of(path: Str) -> CommandResult {
  stderr = "quilt: --html would overwrite \"{path}\", which isn't a saved pattern\n"
  CommandResult { exit_code: 2, stderr }
}

test "a page never replaces another drawing" with scenarios {
  with_tool(() => {
    expect run_command("--html goose house") == refusal_of("goose")
    expect run_command("goose") == CommandResult { stdout: goose_pattern }
  })
}

test "a page replaces another file, even one of the drawing's size" with scenarios {
  with_tool(() => {
    write_file("page", "x".repeat(goose.size))
    expect run_command("goose --html page").exit_code == 0
    expect read_file("page") is some(page) and page.starts_with("<!doctype html>")
  })
}

test "a bad width exits with 2, and a page that can't be saved with 3" with scenarios {
  with_tool(() => {
    expect run_command("goose --html page --width 0").exit_code == 2
    expect run_command("goose --width 6").exit_code == 2
    expect run_command("goose --html missing/page").exit_code == 3
  })
}
