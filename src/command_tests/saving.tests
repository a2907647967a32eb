// What `--html` saves, and which files it refuses to overwrite.
import file_details
import server/scenarios { CommandResult, read_file, read_file_bytes, run_command, write_file }
import ../fixtures { goose, house, partial_seam }
import ../main { goose_pattern, old_opening, refusal_of, saved_page, with_tool }

fn expect_only_pages_replaced(contents: [u8]) {
  with_tool(() => {
    write_file("mine", contents)
    result = run_command("goose --html mine")
    if contents.is_empty() or contents.starts_with(old_opening) {
      expect result == CommandResult { stdout: goose_pattern }
      page = saved_page("mine")
      expect page.starts_with(old_opening) and page.contains("A1 goose")
    } else {
      expect result == refusal_of("mine")
      expect read_file_bytes("mine") == contents
    }
  })
}

test "--html saves a page as well" with scenarios {
  with_tool(() => {
    expect run_command("goose --html page") == CommandResult { stdout: goose_pattern }
    expect saved_page().contains("It finishes 6 inches wide")
    expect run_command("goose --html page --width 7.5").exit_code == 0
    expect saved_page().contains("It finishes 7.5 inches wide")
  })
}

test "--width 1 is one inch" with scenarios {
  with_tool(() => {
    expect run_command("--html page --width 1", input: goose)
      == CommandResult { stdout: goose_pattern }
    expect saved_page().contains("It finishes 1 inch wide")
  })
}

test "a bad width exits with 2, and a page that can't be saved with 3" with scenarios {
  with_tool(() => {
    expect run_command("goose --html page --width 0").exit_code == 2
    expect run_command("goose --width 6").exit_code == 2
    expect run_command("goose --html missing/page").exit_code == 3
  })
}

test "a page never replaces the drawing, and isn't saved for a block with no order" with scenarios {
  with_tool(() => {
    expect run_command("goose --html {each("goose", "./goose")}")
      == CommandResult { exit_code: 2, stderr: "quilt: --html would overwrite the drawing\n" }
    expect run_command("--html goose", input: goose).exit_code == 2
    expect read_file("goose") == goose
    expect run_command("--html page", input: partial_seam).exit_code == 1
    expect read_file("page") is none
  })
}

test "a page never replaces another drawing" with scenarios {
  with_tool(() => {
    expect run_command("--html goose house") == refusal_of("goose")
    expect run_command("goose") == CommandResult { stdout: goose_pattern }
  })
}

test "a page replaces just an empty file or a page" (kept: u8, rest: List<u8>) with scenarios {
  expect_only_pages_replaced(concat([old_opening.first_bytes(kept), rest]))
}

test "a file that's nearly a page, or has the drawing's size, isn't replaced" with scenarios {
  expect_only_pages_replaced(
    each(
      "",
      old_opening,
      old_opening.trim_end(),
      "\n{old_opening}",
      old_opening.replace("\n", "\r\n"),
      old_opening.replace("</title>", "</title><p>My notes</p>"),
      "<!doctype html>\n<meta charset=\"utf-8\">\n<title>My quilts</title>\n<p>Photographs of my quilts.</p>\n",
      "x".repeat(goose.size),
    )
  )
}

test "a file that can't be read isn't replaced" with scenarios {
  contents = each("", goose, old_opening)
  with_tool(() => {
    write_file("mine", contents)
    file_details.chmod("mine", 0o200)
    expect run_command("goose --html mine") == refusal_of("mine")
    file_details.chmod("mine", 0o600)
    expect read_file("mine") == contents
  })
}

test "a link doesn't get round the refusal" with scenarios {
  with_tool(() => {
    file_details.make_symlink("house", "link")
    expect run_command("goose --html link") == refusal_of("link")
    expect read_file("house") == house
  })
}

test "the refusal escapes color codes in the file's name" with scenarios {
  with_tool(() => {
    write_file("\u{1b}mine", "Buy more blue.")
    expect run_command("goose --html \u{1b}mine") == refusal_of(`\x1bmine`)
  })
}

test "a bad drawing, or one with no order, is reported before the refusal" with scenarios {
  input = each("block 1 1", partial_seam)
  with_tool(() => {
    write_file("notes.txt", "Buy more blue.\n")
    expect run_command("--html notes.txt", input) == run_command("", input)
    expect read_file("notes.txt") == "Buy more blue.\n"
  })
}
