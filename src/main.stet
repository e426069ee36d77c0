// pageturn SCRIPT [options]
import cli
import io
import ./book { Book }
import ./documents { Audience }
import ./formats { Format }
import ./hints
import ./layout { Limits, PageCount, Positive, Space }
import ./parser
import ./plain_text
import ./replacing { Obstacle }
import ./report { Remark }
import ./script { Script }
import ./warnings
import ./web_page

// Divides a comic script into pages, so that reveals follow a page turn and spreads face.
data Options {
  script: cli.FileOrDash,
  out: cli.File?,            // write the artist's script and the lettering list in this folder
  html: Bool,                // write them as HTML, with real bold and italic
  space: Space = 6,          // how many normal panels fill a page
  words: Positive = 150,     // the most spoken words on a page
  first_page: Positive = 1,  // the story's first page. Odd pages are on the right
  pages: PageCount?,         // make the story take exactly this many pages
} where out is not none or not html, "--html needs --out"

Options is cli.Cli { script as "SCRIPT", out as "-o --out FOLDER" }

fn Options.format(self) -> Format {
  if @html { :html } else { :text }
}

table Outcome | exit_code: u8 {
  planned     | 0
  conflicts   | 1
  bad_input   | 2
  lost_output | 3
}

pub fn main() -> u8 {
  // The options are those of the command line, and the exit code is the one run's outcome.
  claim run.calls.size <= 1
  claim before run(options) {
    any cli.read<Options>(_, _, _, _, _) returned given { identical(given, options) }
  }

  claim run called or cli.read<Options> failed _
  claim every run(_) returned outcome {
    result == match outcome {
      :planned => 0
      :conflicts => 1
      :bad_input => 2
      :lost_output => 3
    }
  }

  options = cli.read<Options>("pageturn") catch e { return cli.report(e) }
  run(options).exit_code
}

fn run(options: Options) -> Outcome {
  // A script without conflicts is the only kind that exits with 0.
  claim if result is :planned { report.conflicts returned [] }

  // There's one book, and it's made from this script with these options.
  claim io.Reader.read_all.calls.size <= 1 and lay_out.calls.size <= 1
  claim before io.Reader.read_all(reader, _) {
    any io.reader_or_stdin(path) returned opened {
      identical(path, options.script.path()) and identical(opened, reader)
    }
  }

  claim before lay_out(given, script) { identical(given, options) and is_script_read(script) }

  claim before hints.find(script, given, first_page, count) {
    is_script_read(script)
      and is_as_asked(options, given.limits, first_page)
      and count == options.pages
      and any lay_out returned planned { planned == given }
  }

  // Nothing is saved but that book's documents, and never over the script.
  claim never uses files except [files.read, io.make_folders, io.save]
  claim before io.save(path, text, _) {
    any lay_out returned planned {
      any audience in Audience.all { is_document(options, planned, audience, path, text) }
    }
  }

  claim before io.save(path, _, _) {
    if options.script.path() is some(script) { io.is_same_file(script, path) returned false }
  }

  // A pipe doesn't say where its script came from, so no file that holds one is replaced.
  claim before io.save(path, _, _) { has_found_no_script(path) }

  // Whatever else the writer keeps under a document's name is safe too.
  claim before io.save(path, _, _) { has_found_nothing_to_lose(path, options.html) }

  // Exit codes 0 and 1 mean that the book's plan was printed, its documents were saved and its
  // conflicts were told. It's 0 exactly when the book has none.
  claim if result is :planned | :conflicts {
    any lay_out returned planned {
      io.printed() == report.page_plan(planned).bytes and has_told_conflicts(planned)
    }
  }

  claim if result is :planned | :conflicts and options.out is not none {
    any lay_out returned planned { has_saved_both(options, planned) }
  }

  claim if result is :planned | :conflicts {
    any lay_out returned planned { (result is :planned) == planned.is_clear() }
  }

  claim if result is :planned | :conflicts { has_told_warnings() }

  // It gives up only for a reason, and a script that's refused leaves the old documents alone.
  claim if result is :bad_input {
    io.save never called
      and (io.reader_or_stdin failed _
        or io.Reader.read_all failed _
        or (any io.Reader.read_all returned input { parser.parse(input) failed _ })
        or io.is_same_file returned true
        or any io.read returned contents {
          parser.parse(contents) returned _
            or (contents.size > 0 and not has_document_head(contents, options.html))
        })
  }

  claim if result is :lost_output {
    io.is_same_file failed _
      or io.stat failed _
      or io.read failed _
      or io.make_folders failed _
      or io.save failed _
      or io.write_stdout failed _
  }

  input = io.reader_or_stdin(options.script.path()).read_all() catch e {
    return give_up(:bad_input, e)
  }

  script = parser.parse(input) catch mistakes {
    tell(options, "error", report.errors(mistakes))
    return :bad_input
  }

  planned = lay_out(options, script)
  if options.out is some(folder) {
    found = first_obstacle(options, folder.path()) catch e { return give_up(:lost_output, e) }
    if found is some((path, obstacle)) {
      io.print_error(
        "pageturn: a document would replace {obstacle.description}. "
          + "Choose another --out, or move {path.display()}"
      )
      return :bad_input
    }

    save_documents(planned, folder.path(), options.format()) catch e {
      return give_up(:lost_output, e)
    }
  }

  io.write_stdout(report.page_plan(planned)) catch e { return give_up(:lost_output, e) }
  conflicts = report.conflicts(planned)
  tell(options, "warning", warnings.find(script))
  tell(options, "conflict", conflicts)
  tell(options, "hint", hints.find(script, planned, options.first_page, options.pages))
  if conflicts.is_empty() { :planned } else { :conflicts }
}

// The book that the writer gets. The hints may try another, which is never printed or saved.
fn lay_out(options: Options, script: Script) -> Book {
  claim any book.paginate(given, limits, first_page, count) returned planned {
    given == script
      and is_as_asked(options, limits, first_page)
      and count == options.pages
      and planned == result
  }

  limits = Limits { space: options.space, words: options.words }
  book.paginate(script, limits, options.first_page, options.pages)
}

fn document_path(folder: Path, audience: Audience, format: Format) -> Path {
  "{folder}/{audience.file_stem}.{format.extension}"
}

// Looks at the files that the documents would replace, and returns the first that has to be kept.
fn first_obstacle(options: Options, folder: Path) -> (Path, Obstacle)? {
  format = options.format()
  for at, audience in Audience.all {
    invariant every done in Audience.all[..at] {
      checked = document_path(folder, done, format)
      has_found_no_script(checked)
        and has_found_nothing_to_lose(checked, options.html)
        and if options.script.path() is some(script) {
          io.is_same_file(script, checked) returned false
        }
    }

    path = document_path(folder, audience, format)
    if options.script.path() is some(script) and io.is_same_file(script, path) {
      return (path, :script)
    }

    if io.stat(path)?.kind is not some(:file) { continue }
    if replacing.obstacle_in(io.read(path), format) is some(obstacle) { return (path, obstacle) }
  }

  none
}

fn save_documents(planned: Book, folder: Path, format: Format) {
  io.make_folders(folder)
  for audience in Audience.all {
    text = format.render(documents.compose(planned, audience))
    io.save(document_path(folder, audience, format), text)
  }
}

// Uses the FILE:LINE form that editors can jump to.
fn tell(options: Options, label: Str, remarks: [Remark]) {
  for remark in remarks {
    io.print_error("{options.script.text()}:{remark.line}: {label}: {remark.message}")
  }
}

fn give_up(outcome: Outcome, error: io.Error) -> Outcome {
  io.print_error("pageturn: {error.unquoted()}")
  outcome
}

// The rest are the terms that the claims above use.

spec fn is_script_read(script: Script) -> Bool {
  any parser.parse(input) returned parsed {
    parsed == script and any io.Reader.read_all returned contents { contents == input }
  }
}

spec fn is_as_asked(options: Options, limits: Limits, first_page: Int) -> Bool {
  limits.space == options.space
    and limits.words == options.words
    and first_page == options.first_page
}

spec fn is_document(
  options: Options,
  planned: Book,
  audience: Audience,
  path: Path,
  text: [u8],
) -> Bool {
  document = documents.compose(planned, audience)
  options.out is some(folder)
    and path == document_path(folder.path(), audience, options.format())
    and text
      == if options.html {
        web_page.render(document).bytes
      } else {
        plain_text.render(document).bytes
      }
}

// There was no file at `path`, or what it held isn't a script.
spec fn has_found_no_script(path: Path) -> Bool {
  (any io.stat(place) returned found { place == path and found?.kind is not some(:file) })
    or any io.read(place, _) returned contents { place == path and parser.parse(contents) failed _ }
}

// There was no file at `path`, or it was empty, or it began as a document.
spec fn has_found_nothing_to_lose(path: Path, is_html: Bool) -> Bool {
  (any io.stat(place) returned found { place == path and found?.kind is not some(:file) })
    or any io.read(place, _) returned contents {
      place == path and (contents.size == 0 or has_document_head(contents, is_html))
    }
}

// The lines are written out here, since they're those of the documents that writers already have.
spec fn has_document_head(contents: [u8], is_html: Bool) -> Bool {
  (first, some(rest)) = contents.cut('\n') else return false
  second = rest.cut('\n').0
  if is_html {
    is_line(first, "<!doctype html>") and is_line(second, `<meta charset="utf-8">`)
  } else {
    is_line(
      second,
      `In balloons: *italic*, **bold**, ***both***. \* is an asterisk, and \\ a backslash.`,
    )
  }
}

spec fn is_line(line: [u8], text: [u8]) -> Bool { line == text or line == text + ['\r'] }

spec fn has_saved_both(options: Options, planned: Book) -> Bool {
  every audience in Audience.all {
    any io.save(path, text, _) returned _ { is_document(options, planned, audience, path, text) }
  }
}

spec fn has_told_conflicts(planned: Book) -> Bool {
  conflicts = report.conflicts(planned)
  any tell(_, label, remarks) returned _ { label == "conflict" and remarks == conflicts }
}

spec fn has_told_warnings() -> Bool {
  any warnings.find(script) returned found {
    is_script_read(script)
      and any tell(_, label, remarks) returned _ { label == "warning" and remarks == found }
  }
}
