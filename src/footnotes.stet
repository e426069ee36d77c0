// The asterisks that tie an editor's note to its balloon. Each is given the \ that the writer left
// out, and the balloon is then read as usual.
import ./dialogue { Dialogue }

// An asterisk that reads as emphasis stays emphasis, so the last one in *Run!* isn't a mark.
pub fn parse(text: Str) -> Dialogue {
  dialogue.parse(text) catch error {
    words = before_final_mark(text) else fail error
    dialogue.parse(words + `\*`)
  }
}

// Returns the text without its last asterisk, if a footnote mark may stand there.
fn before_final_mark(text: Str) -> Str? {
  words = try text.strip_suffix("*")
  last = try words.chars.last()
  if last.is_space() or last is '*' | '\\' { none } else { words }
}
