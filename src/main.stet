// pageturn SCRIPT [options]
import cli
import io
import ./book { Book }
import ./documents { Audience }
import ./layout { Limits, Positive, Space }
import ./parser
import ./plain_text
import ./report { Remark }
import ./warnings
import ./web_page

// Divides a comic script into pages, so that reveals follow a page turn and spreads face.
data Options {
  script: cli.FileOrDash,
  out: cli.File?,            // write the artist's script and the lettering list in this folder
  html: Bool,                // write them as HTML, with real bold and italic
  space: Space = 6,          // how many normal panels fill a page
  words: Positive = 150,     // the most spoken words on a page
  first_page: Positive = 1,  // the story's first page. Odd pages are on the right
} where out is not none or not html, "--html needs --out"

Options is cli.Cli { script as "SCRIPT", out as "-o --out FOLDER" }

table Outcome | exit_code: u8 {
  planned     | 0
  conflicts   | 1
  bad_input   | 2
  lost_output | 3
}

fn main() -> u8 {
  options = cli.read<Options>("pageturn") catch e { return cli.report(e) }
  run(options).exit_code
}

fn run(options: Options) -> Outcome {
  // A script without conflicts is the only kind that exits with 0.
  claim if result is :planned { report.conflicts returned [] }

  input = io.reader_or_stdin(options.script.path()).read_all() catch e {
    return give_up(:bad_input, e)
  }

  script = parser.parse(input) catch mistakes {
    tell(options, "error", report.errors(mistakes))
    return :bad_input
  }

  limits = Limits { space: options.space, words: options.words }
  planned = book.paginate(script, limits, options.first_page)
  if options.out is some(folder) {
    is_in_the_way = would_replace_script(options, folder.path()) catch e {
      return give_up(:lost_output, e)
    }

    if is_in_the_way {
      io.print_error("pageturn: a document would replace the script. Choose another --out")
      return :bad_input
    }

    save_documents(options, planned, folder.path()) catch e { return give_up(:lost_output, e) }
  }

  io.write_stdout(report.page_plan(planned)) catch e { return give_up(:lost_output, e) }
  conflicts = report.conflicts(planned)
  tell(options, "warning", warnings.find(input.utf8_lossy(), script))
  tell(options, "conflict", conflicts)
  tell(options, "hint", report.hints(script, limits, options.first_page))
  if conflicts.is_empty() { :planned } else { :conflicts }
}

fn document_path(options: Options, folder: Path, audience: Audience) -> Path {
  extension = if options.html { "html" } else { "txt" }
  "{folder}/{audience.file_stem}.{extension}"
}

fn would_replace_script(options: Options, folder: Path) -> Bool {
  script = options.script.path() else return false
  Audience.all.any(audience => io.is_same_file(script, document_path(options, folder, audience)))
}

fn save_documents(options: Options, planned: Book, folder: Path) {
  io.make_folders(folder)
  for audience in Audience.all {
    document = documents.compose(planned, audience)
    text = if options.html { web_page.render(document) } else { plain_text.render(document) }
    io.save(document_path(options, folder, audience), text)
  }
}

// Uses the FILE:LINE form that editors can jump to.
fn tell(options: Options, label: Str, remarks: [Remark]) {
  for remark in remarks {
    io.print_error("{options.script.text()}:{remark.line}: {label}: {remark.message}")
  }
}

fn give_up(outcome: Outcome, error: io.Error) -> Outcome {
  io.print_error("pageturn: {error.unquoted()}")
  outcome
}
