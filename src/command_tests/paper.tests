// `--paper`, the list of sheets to print, and the limit on them.
import server/scenarios { CommandResult, read_file, run_command }
import ../fixtures { goose, halves, house, partial_seam }
import ../main { goose_pattern, refusal_of, saved_page, with_tool }

// The list follows just what's printed with no page.
fn expect_list(input: Str, options: Str, lines: [Str]) {
  list = if lines.is_empty() { "" } else { "\nSheets to print\n{lines.join("\n")}\n" }
  with_tool(() => {
    expect run_command("--html page {options}", input)
      == CommandResult { stdout: run_command("", input).stdout + list }
  })
}

fn too_many_sheets(letter: Str) -> CommandResult {
  stderr = "quilt: section {letter} would spread over more than 100 sheets\n"
  CommandResult { exit_code: 2, stderr }
}

test "the page says which paper to load, and asks the printer for it" with scenarios {
  (option, title, size) = each(
    ("", "Letter", "letter"),
    ("--paper letter", "Letter", "letter"),
    ("--paper a4", "A4", "A4"),
    ("--paper legal", "Legal", "legal"),
    ("--paper tabloid", "Tabloid", "11in 17in"),
    ("--paper a3", "A3", "A3"),
  )
  with_tool(() => {
    expect run_command("goose --html page {option}") == CommandResult { stdout: goose_pattern }
    page = saved_page()
    expect page.contains("Load {title} paper.") and page.contains("@page \{ size: {size} }")
  })
}

test "an unknown paper, or --paper without --html, exits with 2" with scenarios {
  with_tool(() => {
    unknown = run_command("goose --html page --paper {each("a5", "Letter", "leg")}")
    expect unknown.exit_code == 2 and unknown.stdout == "" and unknown.stderr.contains("tabloid")
    expect read_file("page") is none

    alone = run_command("goose --paper {each("a3", "letter")}")
    expect alone.exit_code == 2 and alone.stdout == ""
    expect alone.stderr.contains("--paper needs --html")
  })
}

test "there's no list if every section fits upright" with scenarios {
  expect_list(goose, "--width 9.44 --paper tabloid", [])
}

test "a section that only fits when it's turned is listed" with scenarios {
  expect_list(goose, "--width 9.44", ["A: 1 sheet, turned"])
}

test "a section that fits neither way round is divided" with scenarios {
  expect_list(goose, "--width 13.44", ["A: 2 sheets, 2 across by 1 down"])
}

test "the house at 12 inches takes six sheets of Letter" with scenarios {
  expect_list(house, "--width 12", [
    "A: 2 sheets, 2 across by 1 down",
    "B: 2 sheets, 2 across by 1 down",
    "C: 1 sheet, turned",
    "D: 1 sheet",
  ])
}

test "the house at 12 inches takes four sheets of Legal" with scenarios {
  expect_list(house, "--width 12 --paper legal", [
    "A: 1 sheet, turned", "B: 1 sheet, turned", "C: 1 sheet, turned", "D: 1 sheet",
  ])
}

test "a divided section is turned only if that saves a sheet" with scenarios {
  expect_list(house, "--width 17.5 --paper a4", [
    "A: 2 sheets, 1 across by 2 down, turned",
    "B: 2 sheets, 1 across by 2 down, turned",
    "C: 2 sheets, 2 across by 1 down",
    "D: 2 sheets, 2 across by 1 down",
  ])
}

test "a blank sheet is left out of the count, but not of the grid" with scenarios {
  expect_list(halves, "--width 16", [
    "A: 5 sheets, 3 across by 2 down",
    "B: 5 sheets, 3 across by 2 down, turned",
  ])
}

test "a page that isn't saved gets no list" with scenarios {
  with_tool(() => {
    expect run_command("house --html goose --width 12") == refusal_of("goose")
    expect run_command("house --html missing/page --width 12")
      == run_command("goose --html missing/page")
  })
}

test "too many sheets exits with 2, names the first such section and saves nothing" with scenarios {
  (width, letter) = each(("200", "A"), ("150", "B"), ("9000000000000000", "A"))
  with_tool(() => {
    expect run_command("house --html page --width {width}") == too_many_sheets(letter)
    expect read_file("page") is none
  })
}

test "too many sheets comes after a bad drawing or no order, and before a refusal" with scenarios {
  input = each("block 1 1", partial_seam)
  with_tool(() => {
    expect run_command("--html page --width 200", input) == run_command("", input)
    expect run_command("house --html {each("goose", "house")} --width 200") == too_many_sheets("A")
    expect read_file("goose") == goose and read_file("house") == house
  })
}
