// The asterisks that tie an editor's note to its balloon. Each is given the \ that the writer left
// out, and the balloon is then read as usual.
import ./dialogue { Dialogue, EmphasisError }

// An asterisk that reads as emphasis stays emphasis, so *Run!* has no mark, even in a caption.
pub fn parse(text: Str, is_caption: Bool) -> Dialogue {
  if not (is_caption and may_start_with_mark(text)) { return parse_with_final_mark(text) }

  as_emphasis = parse_with_final_mark(text) catch error {
    return parse_with_final_mark(`\` + text) catch other {
      // Taking a mark for emphasis makes the next asterisk look stray, which hides the real
      // mistake.
      fail if error is :stray { other } else { error }
    }
  }

  if as_emphasis.as_typed == text { return as_emphasis }

  // The last asterisk was taken for the mark, but the first may do as well, as in *Ed.--*Keeper*.
  as_mark = dialogue.parse(`\` + text) catch _ { return as_emphasis }
  match (as_emphasis.has_emphasis_in_word, as_mark.has_emphasis_in_word) {
    (false, true) => as_emphasis
    (true, false) => as_mark
    else => fail EmphasisError.unclosed
  }
}

fn parse_with_final_mark(text: Str) -> Dialogue {
  dialogue.parse(text) catch error {
    words = before_final_mark(text) else fail error
    dialogue.parse(words + `\*`)
  }
}

fn may_start_with_mark(text: Str) -> Bool {
  words = text.strip_prefix("*") else return false
  words.chars.first() is some(first) and not first.is_space() and first != '*'
}

// Returns the text without its last asterisk, if a footnote mark may stand there.
fn before_final_mark(text: Str) -> Str? {
  words = try text.strip_suffix("*")
  last = try words.chars.last()
  if last.is_space() or last is '*' | '\\' { none } else { words }
}
