// The artist's script and the lettering list, as blocks that any format can show.
import ./book { Book, Page, Placed }
import ./dialogue { Dialogue }
import ./script { Balloon }
import ./wording

pub table Audience | file_stem: Str   | heading: Str {
  artist           | "artist-script"  | "Artist's script"
  letterer         | "lettering-list" | "Lettering list"
}

pub data Document { title: Text, blocks: List<Block> }

pub type Block =
  | page(Text)
  | scene(Text)
  | panel(Text)
  | conflict(Text)
  | remark(Text)
  | description(Text)
  | balloon(Lettering)

// Balloons are numbered from 1 on each page, in the same way in both documents.
pub data Lettering { number: Int, label: Text, dialogue: Dialogue }

pub fn compose(book: Book, audience: Audience) -> Document {
  // Every page and panel is there in order, and under each panel are its conflicts and balloons.
  claim items_shown(result.blocks) == book.pages.flat_map(page => items_on(page))

  // Each page's blocks go in unchanged, so its balloons are still numbered from 1.
  claim result.blocks == book.pages.flat_map(page => page_blocks(book, page, audience))

  var blocks = List<Block>()
  for page in book.pages { blocks.append(page_blocks(book, page, audience)) }

  title: Text = if book.title is some(name) {
    "{name}: {audience.heading}"
  } else {
    audience.heading
  }

  Document { title, blocks }
}

fn page_blocks(book: Book, page: Page, audience: Audience) -> List<Block> {
  claim items_shown(result) == items_on(page)
  claim is_numbered(result, balloon_numbers(result).size)

  var blocks: List<Block> = [:page(page_heading(page))], number = 0
  if audience is :artist and page.scene() is some(scene) { blocks.push(:scene(scene)) }
  for at, placed in page.panels {
    invariant items_shown(blocks)
      == [Item.page] + page.panels[..at].flat_map(done => items_of(done))
    invariant is_numbered(blocks, number)

    panel = placed.panel
    marks = wording.marks(panel)
    blocks.push(
      :panel(if marks.is_empty() { "Panel {at + 1}" } else { "Panel {at + 1} ({marks})" })
    )
    spec to_heading = items_shown(blocks)
    for done, conflict in placed.conflicts {
      invariant items_shown(blocks) == to_heading + placed.conflicts[..done].map(_ => Item.conflict)
      invariant is_numbered(blocks, number)

      blocks.push(:conflict(wording.explain(conflict, page, at, book.limits)))
    }

    spec to_balloons = items_shown(blocks)
    match audience {
      :artist => for line in panel.description {
        invariant items_shown(blocks) == to_balloons and is_numbered(blocks, number)

        blocks.push(:description(line))
      }
      :letterer => if panel.balloons.is_empty() { blocks.push(:remark("No lettering.")) }
    }

    for done, balloon in panel.balloons {
      invariant items_shown(blocks)
        == to_balloons + panel.balloons[..done].map(it => Item.balloon(it.dialogue))
      invariant is_numbered(blocks, number)

      number += 1
      blocks.push(:balloon(Lettering { number, label: label(balloon), dialogue: balloon.dialogue }))
    }
  }

  blocks
}

fn page_heading(page: Page) -> Text {
  noun = if page.is_spread() { "PAGES" } else { "PAGE" }
  "{noun} {wording.page_numbers(page)} ({wording.side(page)}): "
    + "{page.panels.size.with_noun("panel")}, {page.spoken_words().with_noun("word")}"
}

// Such as "MARA", "MARA (whisper, off)" or "CAPTION".
fn label(balloon: Balloon) -> Text {
  var details = List<Text>()
  if balloon.speaker is not none and balloon.kind is not :speech { details.push(balloon.kind.name) }
  details.extend(balloon.notes)

  name = balloon.speaker else balloon.kind.name.upper_ascii()
  if details.is_empty() { name } else { "{name} ({details.join(", ")})" }
}

// What both documents have to show, without its wording.
spec type Item = page | panel | conflict | balloon(Dialogue)

spec fn items_on(page: Page) -> [Item] {
  [Item.page] + page.panels.flat_map(placed => items_of(placed))
}

spec fn items_of(placed: Placed) -> [Item] {
  [Item.panel]
    + placed.conflicts.map(_ => Item.conflict)
    + placed.panel.balloons.map(balloon => Item.balloon(balloon.dialogue))
}

spec fn items_shown(blocks: [Block]) -> [Item] { blocks.flat_map(block => items_in(block)) }

spec fn items_in(block: Block) -> [Item] {
  match block {
    :page(_) => [:page]
    :panel(_) => [:panel]
    :conflict(_) => [:conflict]
    :balloon(lettering) => [:balloon(lettering.dialogue)]
    :scene(_) | :remark(_) | :description(_) => []
  }
}

spec fn is_numbered(blocks: [Block], count: Int) -> Bool {
  numbers = balloon_numbers(blocks)
  numbers.size == count and every at, number in numbers { number == at + 1 }
}

spec fn balloon_numbers(blocks: [Block]) -> [Int] {
  blocks.flat_map(block => if block is :balloon(lettering) { [lettering.number] } else { [] })
}
