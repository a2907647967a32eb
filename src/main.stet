// quilt [FILE]
//
// Reads a drawing of a quilt block, and prints its foundation patterns and their sewing order.
import cli
import io
import ./drawing
import ./pattern { Pattern }
import ./report
import ./search
import ./trouble

// Finds an order for sewing a quilt block with one straight seam at a time. FILE, or standard
// input, has a line such as "block 4 4" and then a line such as "roof: 0,2 2,0 4,2" for each patch.
data Options { file: cli.File? }

Options is cli.Cli { file as "FILE" }

table Problem | exit_code: u8 {
  no_order    | 1
  bad_input   | 2
  lost_output | 3
}

type Failure { problem: Problem, message: Text }

fn stop(problem: Problem, message: Str) -> never { fail Failure { problem, message } }

fn run(options: Options) {
  input = io.reader_or_stdin(options.file?.path()).read_all() catch e { stop(:bad_input, "{e}") }
  block = drawing.parse(input) catch e { stop(:bad_input, e.message) }
  plan = search.find_plan(block) catch e { stop(:no_order, trouble.explain(block, e.tangles)) }
  pattern = Pattern.new(block, plan)
  io.with_stdout(print => print(report.text(pattern))) catch e {
    stop(:lost_output, "the output is incomplete: {e}")
  }
}

fn main() -> u8 {
  options = cli.read<Options>("quilt") catch e { return cli.report(e) }
  run(options) catch failure {
    io.print_error("quilt: {failure.message}")
    return failure.problem.exit_code
  }

  0
}
