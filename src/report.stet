// What the writer sees in the terminal: the plan, and remarks about lines of the script.
import unicode
import ./hints as advice
import ./book { Book, Page, Placed }
import ./parser { Mistakes }
import ./wording

pub data Remark { line: Int, message: Text }

// A row for each page. Each panel is a box, with a ! after it if it has a conflict.
pub fn page_plan(book: Book) -> Text {
  var rows: List<List<Text>> = [["Page", "Side", "Line", "Words", "Panels"]]
  for page in book.pages {
    rows.push([
      wording.page_numbers(page),
      wording.side(page),
      "{page.panels[0].panel.line}",
      "{page.spoken_words()}",
      thumbnail(page),
    ])
  }

  // A scene's line goes on afterward, since a table would line it up, and change a tab in it.
  var plan = ""
  for at, row in unicode.format_table(rows, [:right, :left, :right, :right]).lines() {
    plan.add(row)
    if at > 0 and book.pages[at - 1].scene() is some(scene) { plan.add("  {scene}") }
    plan.push('\n')
  }

  plan + "\n{totals(book)}\n"
}

fn thumbnail(page: Page) -> Text {
  page.panels
    .map(placed => {
      marks = wording.marks(placed.panel)
      flag = if placed.conflicts.is_empty() { "" } else { "!" }
      if marks.is_empty() { "[ ]{flag}" } else { "[{marks}]{flag}" }
    })
    .join(" ")
}

fn totals(book: Book) -> Text {
  pages = book.pages.sum(page => page.pages_taken())
  panels = book.pages.sum(page => page.panels.size)
  conflict_count = conflicts(book).size
  "{pages.with_noun("page")}, {panels.with_noun("panel")}, {conflict_count.with_noun("conflict")}"
}

pub fn errors(mistakes: Mistakes) -> List<Remark> {
  mistakes.all.map(mistake => Remark { line: mistake.line, message: mistake.problem.message() })
}

pub fn conflicts(book: Book) -> List<Remark> {
  // Each conflict gets a remark.
  claim result.size == book.pages.sum(page => page.panels.sum(placed => placed.conflicts.size))
  claim result.is_empty() == book.is_clear()

  // Each remark points at its own panel's line.
  claim lines_of(result) == book.pages.flat_map(page => conflict_lines(page.panels))

  var remarks = List<Remark>()
  for page in book.pages {
    spec to_page = lines_of(remarks)
    for at, placed in page.panels {
      invariant lines_of(remarks) == to_page + conflict_lines(page.panels[..at])

      spec to_panel = lines_of(remarks)
      for done, conflict in placed.conflicts {
        invariant lines_of(remarks)
          == to_panel + placed.conflicts[..done].map(_ => placed.panel.line)

        message = wording.explain(conflict, page, at, book.limits)
        remarks.push(Remark { line: placed.panel.line, message })
      }
    }
  }

  remarks
}

spec fn lines_of(remarks: [Remark]) -> [Int] { remarks.map(remark => remark.line) }

spec fn conflict_lines(panels: [Placed]) -> [Int] {
  panels.flat_map(placed => placed.conflicts.map(_ => placed.panel.line))
}
