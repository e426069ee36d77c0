// The asterisks that tie an editor's note to its balloon. Each is given the \ that the writer left
// out, and the balloon is then read as usual.
import ./dialogue { Dialogue, EmphasisError, Letter, Span, lettering }

// A balloon has the fewest marks that let the rest of its asterisks read as emphasis. So *Run!* has
// none, even in a caption. Any balloon may end in a mark, and a caption may also start with one.
pub fn parse(text: Str, is_caption: Bool) -> Dialogue {
  spec typed = text.chars.remaining()

  // Marks are only found in their two places.
  claim if succeeds {
    any at_start in [false, true] {
      any at_end in [false, true] {
        (if at_start { is_caption and is_first_mark(typed) })
          and (if at_end { is_final_mark(typed) })
          and result.with_markup.chars.remaining()
            == marked(typed[Int(at_start)..typed.size - Int(at_end)], at_start, at_end)
      }
    }
  }

  // No emphasis is lost to a mark.
  claim if dialogue.parse(text) returns read { succeeds and result == read }

  // A balloon's only asterisk is always a mark, if it's in a mark's place.
  claim if is_final_mark(typed) and not typed[..typed.size - 1].has('*') {
    succeeds
      and result.with_markup.chars.remaining() == marked(typed[..typed.size - 1], false, true)
  }

  claim if is_caption and is_first_mark(typed) and not typed[1..].has('*') {
    succeeds and result.with_markup.chars.remaining() == marked(typed[1..], true, false)
  }

  proof lone_asterisk_is_unpaired(typed)
  error = match reading_of(text) {
    :accepted(unmarked) => return unmarked
    :refused(error) => error
  }

  match (is_caption and may_start_with_mark(text), before_final_mark(text)) {
    (false, none) => fail error
    (false, some(words)) => dialogue.parse(words + `\*`)
    (true, none) => parse_with_first_mark(text, error)
    (true, some(words)) => parse_with_either_mark(text, words + `\*`)
  }
}

// One way to read a balloon's asterisks.
type Reading = accepted(Dialogue) | refused(EmphasisError)

fn reading_of(text: Str) -> Reading {
  :accepted(dialogue.parse(text) catch error { return :refused(error) })
}

// For a caption that could have a mark at its start, its end or both. It has both only if neither
// will do alone. `marked_at_end` is `text` with a \ before its last asterisk.
fn parse_with_either_mark(text: Str, marked_at_end: Str) -> Dialogue {
  match (reading_of(`\` + text), reading_of(marked_at_end)) {
    (:accepted(at_start), :accepted(at_end)) => break_tie(at_start, at_end)
    (:accepted(only), :refused(_)) | (:refused(_), :accepted(only)) => only
    (:refused(_), :refused(error)) => parse_with_first_mark(marked_at_end, error)
  }
}

// The mark is the one that leaves whole words in italic: the last in *Paris*.*, and the first in
// *Ed.--*Keeper*.
fn break_tie(take at_start: Dialogue, take at_end: Dialogue) -> Dialogue {
  match (at_start.has_emphasis_in_word, at_end.has_emphasis_in_word) {
    (false, true) => at_start
    (true, false) => at_end
    // A guess could stress the wrong words, so neither is taken for a mark. That leaves an asterisk
    // without a partner, which is what this error says, and the \* that it asks for ends the tie.
    else => fail EmphasisError.unclosed
  }
}

// `unmarked_error` is why the text was refused with its first asterisk read as emphasis.
fn parse_with_first_mark(text: Str, unmarked_error: EmphasisError) -> Dialogue {
  dialogue.parse(`\` + text) catch error {
    // A mark that's taken for emphasis makes the next asterisk look stray, and hides the mistake.
    fail if unmarked_error is :stray { error } else { unmarked_error }
  }
}

fn may_start_with_mark(text: Str) -> Bool {
  claim result == is_first_mark(text.chars.remaining())

  words = text.strip_prefix("*") else return false
  words.chars.first() is some(first) and not first.is_space() and first != '*'
}

// Returns the text without its last asterisk, if a footnote mark may stand there.
fn before_final_mark(text: Str) -> Text? {
  claim (result is not none) == is_final_mark(text.chars.remaining())
  claim if result is some(words) { text.chars.remaining() == words.chars.remaining() + ['*'] }

  chars = text.char_list()
  [.., last, '*'] = chars else return none
  if last.is_space() or last is '*' | '\\' { return none }
  Text.from_chars(chars[..chars.size - 1])
}

spec fn is_first_mark(typed: [Char]) -> Bool {
  typed is ['*', next, ..] and next != '*' and not next.is_space()
}

spec fn is_final_mark(typed: [Char]) -> Bool {
  typed.last() is some('*')
    and typed.get(typed.size - 2) is some(before)
    and before is not '*' | '\\'
    and not before.is_space()
}

// A balloon's text with its marks, as the text documents show it.
spec fn marked(words: [Char], at_start: Bool, at_end: Bool) -> [Char] {
  (if at_start { ['\\', '*'] } else { [] }) + words + (if at_end { ['\\', '*'] } else { [] })
}

// Compares a balloon that has marks with the same balloon without them.
pub proof fn marks_add_only_asterisks(
  noted: Dialogue,
  bare: Dialogue,
  at_start: Bool,
  at_end: Bool,
) {
  spec words = bare.with_markup.chars.remaining()

  require noted.with_markup.chars.remaining() == marked(words, at_start, at_end)
  require if at_end { words.last() is not some('\\') }

  claim characters_of(noted) == asterisk_if(at_start) + characters_of(bare) + asterisk_if(at_end)
  claim noted.word_count() == bare.word_count()

  // The final mark is added first, and then the one at the start.
  spans_are_lettered(noted.spans)
  spans_are_lettered(bare.spans)
  if at_end { final_mark_is_lettered(words, false, false) }
  spec ending = if at_end { words + ['\\', '*'] } else { words }
  prove chars_of(lettering(ending, false, false)) == characters_of(bare) + asterisk_if(at_end)
  prove if at_start { marked(words, at_start, at_end)[2..] == ending }

  // Neither asterisk starts a word, or joins or separates two.
  spec shown = characters_of(bare) + asterisk_if(at_end)
  dialogue.final_asterisk_is_no_word(characters_of(bare))
  dialogue.first_asterisk_is_no_word(shown, shown.size)
}

// What HTML shows.
spec fn characters_of(read: Dialogue) -> [Char] {
  read.spans.flat_map(span => span.text.chars.remaining())
}

spec fn asterisk_if(is_marked: Bool) -> [Char] {
  if is_marked { ['*'] } else { [] }
}

spec fn chars_of(letters: [Letter]) -> [Char] { letters.map(letter => letter.char) }

proof fn spans_are_lettered(spans: [Span]) {
  claim spans.flat_map(span => span.text.chars.remaining()) == chars_of(dialogue.letters_in(spans))

  if spans.last() is some(last) { spans_are_lettered(spans[..spans.size - 1]) }
}

proof fn final_mark_is_lettered(words: [Char], is_bold: Bool, is_italic: Bool) {
  require words.last() is not some('\\')
  claim chars_of(lettering(words + ['\\', '*'], is_bold, is_italic))
    == chars_of(lettering(words, is_bold, is_italic)) + ['*']
}

proof fn lone_asterisk_is_unpaired(typed: [Char]) {
  claim if not typed.has('*') { not dialogue.has_unpaired_asterisk(typed) }
  claim if typed.last() is some('*')
      and typed.get(typed.size - 2) is not some('\\')
      and not typed[..typed.size - 1].has('*') {
    dialogue.has_unpaired_asterisk(typed)
  }

  claim if typed is ['*', ..] and not typed[1..].has('*') { dialogue.has_unpaired_asterisk(typed) }
}
