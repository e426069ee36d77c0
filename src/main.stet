// pageturn SCRIPT [options]
import cli
import io
import ./book
import ./layout { Limits, Positive, Space }
import ./parser
import ./report

// Divides a comic script into pages, so that reveals follow a page turn and spreads face.
data Options {
  script: cli.FileOrDash,
  space: Space = 6,          // how many normal panels fill a page
  words: Positive = 150,     // the most spoken words on a page
  first_page: Positive = 1,  // the story's first page. Odd pages are on the right
}

Options is cli.Cli { script as "SCRIPT" }

table Outcome | exit_code: u8 {
  planned     | 0
  conflicts   | 1
  bad_input   | 2
  lost_output | 3
}

fn main() -> u8 {
  options = cli.read<Options>("pageturn") catch e { return cli.report(e) }
  run(options).exit_code
}

fn run(options: Options) -> Outcome {
  input = io.reader_or_stdin(options.script.path()).read_all() catch e {
    return give_up(:bad_input, e)
  }

  script = parser.parse(input) catch mistakes {
    for mistake in mistakes.all {
      tell(options, mistake.line, "error", mistake.problem.message())
    }

    return :bad_input
  }

  limits = Limits { space: options.space, words: options.words }
  planned = book.paginate(script, limits, options.first_page)
  io.write_stdout(report.page_plan(planned)) catch e { return give_up(:lost_output, e) }

  conflicts = report.conflicts(planned)
  for conflict in conflicts { tell(options, conflict.line, "conflict", conflict.message) }
  if conflicts.is_empty() { :planned } else { :conflicts }
}

// Uses the FILE:LINE form that editors can jump to.
fn tell(options: Options, line: Int, label: Str, message: Str) {
  io.print_error("{options.script.text()}:{line}: {label}: {message}")
}

fn give_up(outcome: Outcome, error: io.Error) -> Outcome {
  io.print_error("pageturn: {error.unquoted()}")
  outcome
}
