// The asterisks that tie an editor's note to its balloon. Each is given the \ that the writer left
// out, and the balloon is then read as usual.
import ./dialogue { Dialogue, EmphasisError, Letter, Span, lettering }

// An asterisk that reads as emphasis stays emphasis, so *Run!* has no mark, even in a caption.
pub fn parse(text: Str, is_caption: Bool) -> Dialogue {
  spec typed = text.chars.remaining()

  // Marks are only found in their two places.
  claim if succeeds {
    any at_start in [false, true] {
      any at_end in [false, true] {
        (if at_start { is_caption and is_first_mark(typed) })
          and (if at_end { is_final_mark(typed) })
          and result.with_markup.chars.remaining()
            == marked(typed[Int(at_start)..typed.size - Int(at_end)], at_start, at_end)
      }
    }
  }

  // No emphasis is lost to a mark.
  claim if dialogue.parse(text) returns read { succeeds and result == read }

  // A balloon's only asterisk is always a mark, if it's in a mark's place.
  claim if is_final_mark(typed) and not typed[..typed.size - 1].has('*') {
    succeeds
      and result.with_markup.chars.remaining() == marked(typed[..typed.size - 1], false, true)
  }

  claim if is_caption and is_first_mark(typed) and not typed[1..].has('*') {
    succeeds and result.with_markup.chars.remaining() == marked(typed[1..], true, false)
  }

  proof lone_asterisk_is_unpaired(typed)
  if not (is_caption and may_start_with_mark(text)) { return parse_with_final_mark(text) }

  as_emphasis = parse_with_final_mark(text) catch error {
    return parse_with_final_mark(`\` + text) catch other {
      // A mark that's taken for emphasis makes the next asterisk look stray, and hides the mistake.
      fail if error is :stray { other } else { error }
    }
  }

  if as_emphasis.with_markup == text { return as_emphasis }

  // The last asterisk was taken for the mark, but the first may do as well, as in *Ed.--*Keeper*.
  as_mark = dialogue.parse(`\` + text) catch _ { return as_emphasis }
  match (as_emphasis.has_emphasis_in_word, as_mark.has_emphasis_in_word) {
    (false, true) => as_emphasis
    (true, false) => as_mark
    else => fail EmphasisError.unclosed
  }
}

fn parse_with_final_mark(text: Str) -> Dialogue {
  dialogue.parse(text) catch error {
    words = before_final_mark(text) else fail error
    dialogue.parse(words + `\*`)
  }
}

fn may_start_with_mark(text: Str) -> Bool {
  claim result == is_first_mark(text.chars.remaining())

  words = text.strip_prefix("*") else return false
  words.chars.first() is some(first) and not first.is_space() and first != '*'
}

// Returns the text without its last asterisk, if a footnote mark may stand there.
fn before_final_mark(text: Str) -> Text? {
  claim (result is not none) == is_final_mark(text.chars.remaining())
  claim if result is some(words) { text.chars.remaining() == words.chars.remaining() + ['*'] }

  chars = text.char_list()
  [.., last, '*'] = chars else return none
  if last.is_space() or last is '*' | '\\' { return none }
  Text.from_chars(chars[..chars.size - 1])
}

spec fn is_first_mark(typed: [Char]) -> Bool {
  typed is ['*', next, ..] and next != '*' and not next.is_space()
}

spec fn is_final_mark(typed: [Char]) -> Bool {
  typed.last() is some('*')
    and typed.get(typed.size - 2) is some(before)
    and before is not '*' | '\\'
    and not before.is_space()
}

// A balloon's text with its marks, as the text documents show it.
spec fn marked(words: [Char], at_start: Bool, at_end: Bool) -> [Char] {
  (if at_start { ['\\', '*'] } else { [] }) + words + (if at_end { ['\\', '*'] } else { [] })
}

// Compares a balloon that has marks with the same balloon without them.
pub proof fn marks_add_only_asterisks(
  noted: Dialogue,
  bare: Dialogue,
  at_start: Bool,
  at_end: Bool,
) {
  spec words = bare.with_markup.chars.remaining()

  require noted.with_markup.chars.remaining() == marked(words, at_start, at_end)
  require if at_end { words.last() is not some('\\') }

  claim characters_of(noted) == asterisk_if(at_start) + characters_of(bare) + asterisk_if(at_end)
  claim noted.word_count() == bare.word_count()

  // The final mark is added first, and then the one at the start.
  spans_are_lettered(noted.spans)
  spans_are_lettered(bare.spans)
  if at_end { final_mark_is_lettered(words, false, false) }
  spec ending = if at_end { words + ['\\', '*'] } else { words }
  prove chars_of(lettering(ending, false, false)) == characters_of(bare) + asterisk_if(at_end)
  prove if at_start { marked(words, at_start, at_end)[2..] == ending }

  // Neither asterisk starts a word, or joins or separates two.
  spec shown = characters_of(bare) + asterisk_if(at_end)
  dialogue.final_asterisk_is_no_word(characters_of(bare))
  dialogue.first_asterisk_is_no_word(shown, shown.size)
}

// What HTML shows.
spec fn characters_of(read: Dialogue) -> [Char] {
  read.spans.flat_map(span => span.text.chars.remaining())
}

spec fn asterisk_if(is_marked: Bool) -> [Char] {
  if is_marked { ['*'] } else { [] }
}

spec fn chars_of(letters: [Letter]) -> [Char] { letters.map(letter => letter.char) }

proof fn spans_are_lettered(spans: [Span]) {
  claim spans.flat_map(span => span.text.chars.remaining()) == chars_of(dialogue.letters_in(spans))

  if spans.last() is some(last) { spans_are_lettered(spans[..spans.size - 1]) }
}

proof fn final_mark_is_lettered(words: [Char], is_bold: Bool, is_italic: Bool) {
  require words.last() is not some('\\')
  claim chars_of(lettering(words + ['\\', '*'], is_bold, is_italic))
    == chars_of(lettering(words, is_bold, is_italic)) + ['*']
}

proof fn lone_asterisk_is_unpaired(typed: [Char]) {
  claim if not typed.has('*') { not dialogue.has_unpaired_asterisk(typed) }
  claim if typed.last() is some('*')
      and typed.get(typed.size - 2) is not some('\\')
      and not typed[..typed.size - 1].has('*') {
    dialogue.has_unpaired_asterisk(typed)
  }

  claim if typed is ['*', ..] and not typed[1..].has('*') { dialogue.has_unpaired_asterisk(typed) }
}
