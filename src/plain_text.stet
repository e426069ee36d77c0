// Shows a document as plain text. Dialogue keeps its asterisks, with a \ before each footnote mark,
// and isn't wrapped, so that a letterer can copy a balloon in one piece.
import ./documents { Document }

// A document's second line, which tells its reader what the asterisks mean.
const emphasis_legend =
  `In balloons: *italic*, **bold**, ***both***. \* is an asterisk, and \\ a backslash.`

pub fn render(document: Document) -> Text {
  var text = "{document.title}\n{emphasis_legend}\n"
  for block in document.blocks {
    text.add(match block {
      :page(heading) => "\n\n{heading}\n{"=".repeat(heading.size)}\n"
      :scene(heading) | :panel(heading) => "\n{heading}\n"
      :conflict(message) => "  !! CONFLICT: {message}\n"
      :remark(line) | :description(line) => "  {line}\n"
      :balloon(balloon) => "    {balloon.number}. {balloon.label}: {balloon.dialogue.with_markup}\n"
    })
  }

  text
}

// Whether these are two lines that `render` may begin with. The first is a title, so any will do.
pub fn is_head(_title: [u8], second: [u8]) -> Bool { second == emphasis_legend.bytes }
