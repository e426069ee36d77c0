// The artist's script and the lettering list, as blocks that any format can show.
import ./book { Book, Page }
import ./dialogue { Dialogue }
import ./script { Balloon }
import ./wording

pub table Audience | file_stem: Str   | heading: Str {
  artist           | "artist-script"  | "Artist's script"
  letterer         | "lettering-list" | "Lettering list"
}

pub data Document { title: Text, blocks: List<Block> }

pub type Block =
  | page(Text)
  | panel(Text)
  | conflict(Text)
  | remark(Text)
  | description(Text)
  | balloon(Lettering)

// Balloons are numbered from 1 on each page, in the same way in both documents.
pub data Lettering { number: Int, label: Text, dialogue: Dialogue }

pub fn compose(book: Book, audience: Audience) -> Document {
  var blocks = List<Block>()
  for page in book.pages { blocks.append(page_blocks(book, page, audience)) }

  title: Text = if book.title is some(name) {
    "{name}: {audience.heading}"
  } else {
    audience.heading
  }

  Document { title, blocks }
}

fn page_blocks(book: Book, page: Page, audience: Audience) -> List<Block> {
  var blocks: List<Block> = [:page(page_heading(page))], number = 0
  for at, placed in page.panels {
    panel = placed.panel
    marks = wording.marks(panel)
    blocks.push(
      :panel(if marks.is_empty() { "Panel {at + 1}" } else { "Panel {at + 1} ({marks})" })
    )
    for conflict in placed.conflicts {
      blocks.push(:conflict(wording.explain(conflict, page, at, book.limits)))
    }

    match audience {
      :artist => for line in panel.description { blocks.push(:description(line)) }
      :letterer => if panel.balloons.is_empty() { blocks.push(:remark("No lettering.")) }
    }

    for balloon in panel.balloons {
      number += 1
      blocks.push(:balloon(Lettering { number, label: label(balloon), dialogue: balloon.dialogue }))
    }
  }

  blocks
}

fn page_heading(page: Page) -> Text {
  noun = if page.is_spread() { "PAGES" } else { "PAGE" }
  "{noun} {wording.page_numbers(page)} ({wording.side(page)}): "
    + "{page.panels.size.with_noun("panel")}, {page.spoken_words().with_noun("word")}"
}

// Such as "MARA", "MARA (whisper, off)" or "CAPTION".
fn label(balloon: Balloon) -> Text {
  var details = List<Text>()
  if balloon.speaker is not none and balloon.kind is not :speech { details.push(balloon.kind.name) }
  details.extend(balloon.notes)

  name = balloon.speaker else balloon.kind.name.upper_ascii()
  if details.is_empty() { name } else { "{name} ({details.join(", ")})" }
}
