// quilt [FILE] [--first PATCH]... [--html PAGE [--width INCHES] [--paper NAME]]
//
// Reads a drawing of a quilt block, and prints its foundation patterns and their sewing order.
import cli
import io
import system
import ./block { Block }
import ./drawing
import ./page { Inches, Page }
import ./pattern { Pattern }
import ./plan { Plan }
import ./renumbering { are_first, place_first }
import ./report
import ./search
import ./tiling { Paper, max_sheets }
import ./trouble

part proofs/main

// Finds an order for sewing a quilt block with one straight seam at a time. FILE, or standard
// input, has a line such as "block 4 4" and then a line such as "roof: 0,2 2,0 4,2" for each patch.
data Options {
  file: cli.File?,
  first: List<cli.AnyText>,  // make this patch number 1 in its section
  html: cli.File?,           // also save the patterns as a page to print at their true size
  width: Inches?,            // the block's finished width on that page (default 6)
  paper: Paper?,             // the paper to print that page on (default letter)
}
  where width is none or html is not none, "--width needs --html",
    paper is none or html is not none, "--paper needs --html"

Options is cli.Cli {
  file as "FILE",
  first as "--first PATCH",
  html as "--html PAGE",
  width as "--width INCHES",
  paper as "--paper NAME"
}

const default_width: Inches = 6
const default_paper = Paper.letter

table Problem | exit_code: u8 {
  no_order    | 1
  bad_input   | 2
  lost_output | 3
}

type Failure { problem: Problem, message: Text }

fn stop(problem: Problem, message: Str) -> never { fail Failure { problem, message } }

fn main() -> u8 {
  // The only change to a file is one save, so the rules below about saving cover every change.
  claim never uses files except [files.read, io.save]
  claim io.save.calls.size <= 1

  options = cli.read<Options>("quilt") catch e { return cli.report(e) }
  run(options) catch failure {
    io.print_error("quilt: {failure.message}")
    return failure.problem.exit_code
  }

  0
}

fn run(options: Options) {
  // In any pattern that's printed or put on a page, each patch that's named is number 1.
  claim before report.text(pattern) { puts_first(pattern, options.first) }
  claim before Page.new(pattern, _, _) { puts_first(pattern, options.first) }

  // A pattern is followed by one warning if the search wasn't sure of it, and otherwise by none.
  claim before io.print_error(_) { io.with_stdout returned _ }
  claim if succeeds {
    every search.find_plan(_, _) returned found {
      io.print_error.calls.size == if found.is_fewest { 0 } else { 1 }
    }
  }

  input = io.reader_or_stdin(options.file?.path()).read_all() catch e { stop(:bad_input, "{e}") }
  block = drawing.parse(input) catch e { stop(:bad_input, e.message) }
  found = search.find_plan(block) catch e { stop(:no_order, trouble.explain(block, e.tangles)) }
  pattern = pattern_with_firsts(block, found.plan, options.first)
  if options.html is some(file) {
    page = lay_out(pattern, options.width else default_width, options.paper else default_paper)
    save(page, file.path(), input) catch io.Error(e) { stop(:lost_output, "{e}") }
    print(report.text(pattern) + report.sheet_list(pattern, page.tilings))
  } else {
    print(report.text(pattern))
  }

  if not found.is_fewest {
    io.print_error("quilt: the search stopped early, so fewer sections may be possible")
  }
}

// A `--first` that can't be used leaves nothing saved and nothing printed.
claim before io.save(_, _) { place_first returned _ }
claim before io.with_stdout(_) { place_first returned _ }

fn pattern_with_firsts(block: Block, plan: Plan, firsts: [cli.AnyText]) -> Pattern {
  claim if succeeds { puts_first(result, firsts) }

  names = firsts.map(name => name.text())
  renumbered = place_first(block, plan, names) catch e {
    stop(:bad_input, "--first \"{system.unquoted_line(e.name)}\": {e.reason.message()}")
  }

  pattern = Pattern.new(block, renumbered)
  proof pattern_shows_firsts(block, renumbered, pattern, firsts, names)
  pattern
}

spec fn puts_first(pattern: Pattern, names: [cli.AnyText]) -> Bool {
  every name in names {
    any section in pattern.sections {
      section.patches.first() is some(patch)
        and patch.name == name.text()
        and patch.label == section.letter + "1"
        and patch.seam is none
    }
  }
}

// A page is only saved for a block that has an order, and no section with too many sheets.
claim before io.save(_, _) { search.find_plan returned _ }
claim before io.save(_, _) { Page.new returned _ }

fn lay_out(pattern: Pattern, width: Inches, paper: Paper) -> Page {
  Page.new(pattern, width, paper) catch e {
    stop(:bad_input, "section {e.letter} would spread over more than {max_sheets} sheets")
  }
}

// A save comes after looking for the drawing there. If the file is a regular one, what was read of
// it shows that it's empty or is a page.
claim before io.save(saved, _) { holds_drawing(path: saved) returned false }

claim before io.save(saved, _) {
  (any io.stat(path) returned found { path == saved and found?.kind != :file })
    or every contents: List<u8> {
      if io.holds(saved.display(), contents) { is_empty_or_page(contents) }
    }
}

fn save(page: Page, path: Path, input: [u8]) {
  if holds_drawing(path, input) { stop(:bad_input, "--html would overwrite the drawing") }
  if not may_replace(path) {
    name = system.unquoted_line(path.display())
    stop(:bad_input, "--html would overwrite \"{name}\", which isn't a saved pattern")
  }

  io.save(path, page.html.text())
}

// This compares contents and not paths, since the drawing may have come through standard input.
fn holds_drawing(path: Path, input: [u8]) -> Bool {
  io.stat(path) is some(stat)
    and stat.kind is :file
    and stat.size == input.size
    and ((io.read(path) == input) catch _ { false })  // `may_replace` refuses what can't be read.
}

// Whatever isn't a regular file is left for `io.save` to create, write to or refuse.
fn may_replace(path: Path) -> Bool {
  if io.stat(path)?.kind != :file { return true }

  opening = page.opening.text().bytes
  var start = List.filled(opening.size, u8(0))
  size = io.open(path).read_at(0, edit start) catch _ { return false }
  size == 0 or start[..size] == opening
}

spec fn is_empty_or_page(contents: [u8]) -> Bool {
  contents.is_empty()
    or contents.starts_with(
      "<!doctype html>\n<meta charset=\"utf-8\">\n<title>Foundation pattern</title>\n"
    )
}

fn print(text: Str) {
  io.with_stdout(add => add(text)) catch e { stop(:lost_output, "the output is incomplete: {e}") }
}
