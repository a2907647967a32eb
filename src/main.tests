// These tests run the real main on a simulated machine.
import server/scenarios { CommandResult, run_command, start_command }

const goose: Str = embed "../examples/goose.txt"
const house: Str = embed "../examples/house.txt"
const partial_seam: Str = embed "../examples/partial-seam.txt"
const goose_pattern: Str = embed "../test/goose.out"
const house_pattern: Str = embed "../test/house.out"

fn with_tool(scene: fn()) {
  scenarios.run(main, autostart: false, files: [("goose", goose), ("house", house)], scene)
}

test "a block is read from a file or from standard input" with scenarios {
  with_tool(() => {
    expect run_command("goose") == CommandResult { stdout: goose_pattern }
    expect run_command("", input: goose) == CommandResult { stdout: goose_pattern }
  })
}

test "a block of several sections has a joining order" with scenarios {
  with_tool(() => {
    expect run_command("house") == CommandResult { stdout: house_pattern }
  })
}

test "a block with no order exits with 1, and names the troublesome patches" with scenarios {
  stderr = """
    quilt: this block can't be sewn with straight seams alone
    No straight line divides these patches: "top", "right", "bottom", "left", "center"
      Try splitting "bottom" along the line through 3,0 and 3,2.

    """
  with_tool(() => {
    expect run_command("", input: partial_seam) == CommandResult { exit_code: 1, stderr }
  })
}

test "bad input exits with 2" with scenarios {
  with_tool(() => {
    expect run_command("x")
      == CommandResult { exit_code: 2, stderr: "quilt: \"x\": no such file or folder\n" }
    expect run_command("", input: "block 1 1")
      == CommandResult { exit_code: 2, stderr: "quilt: the drawing has no patches\n" }
    expect run_command("--unknown").exit_code == 2
  })
}

test "a reader that goes away ends the tool with 141" with scenarios {
  with_tool(() => {
    process = start_command("goose")
    process.close_output()
    expect process.wait_for_exit(1m) == 141
  })
}
