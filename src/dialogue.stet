// The text inside a balloon: its emphasis, and how many words it has.
import unicode

// A stretch of text that's lettered in one style.
pub data Span { text: Text, is_bold: Bool = false, is_italic: Bool = false }

pub type Dialogue {
  // The text with its asterisks and escapes. A footnote mark has its \ here, typed or not.
  pub readonly with_markup: Text,
  pub readonly spans: List<Span>,
  // As in "un**believ**able", which can't be told from a curse such as "m*therf*cker".
  pub readonly has_emphasis_in_word: Bool,
}
  // The spans, which HTML shows, have the letters and the emphasis that the markup calls for.
  claim letters_in(@spans) == lettering(@with_markup.chars.remaining(), false, false)
  // No asterisk is dropped as the start of italics that never end.
  claim not has_unpaired_asterisk(@with_markup.chars.remaining())

pub table EmphasisError | message: Str {
  unclosed              | `this emphasis is never closed. For a plain asterisk, write \*`
  stray                 | `asterisks have to touch the words they stress. For a plain asterisk, write \*`
  mid_word              | `emphasis that starts inside a word has to end in it. For a plain asterisk, write \*`
}

// Reads *italic*, **bold** and ***both***. An asterisk that isn't clearly emphasis is refused,
// since a guess could drop it from a curse such as "f**k this s**t".
pub fn parse(text: Str) -> Dialogue {
  claim if succeeds { result.with_markup == text }
  claim if not text.chars.remaining().has('*') { succeeds }
  claim if escapes_each_asterisk(text.chars.remaining()) { succeeds }

  // No asterisks go missing from between two letters or digits without a warning.
  claim if succeeds and not result.has_emphasis_in_word {
    every start in 0..text.chars.remaining().size { not splits_word(text.chars.remaining(), start) }
  }

  chars = text.char_list()
  var spans = List<Span>(), span = Span { text: "" }, at = 0
  var bold_began_mid_word = false, italic_began_mid_word = false, has_word_ended = false
  var has_emphasis_in_word = false
  while at < chars.size {
    invariant 0 <= at <= chars.size
    invariant letters_in(spans)
        + letters_of(span)
        + lettering(chars[at..], span.is_bold, span.is_italic)
      == lettering(chars, false, false)
    invariant has_unpaired_asterisk(chars) == (span.is_italic != has_unpaired_asterisk(chars[at..]))
    invariant if escapes_each_asterisk(chars) {
      chars.get(at) is not some('*')
        and not (is_stressed(span) or bold_began_mid_word or italic_began_mid_word)
    }

    invariant has_emphasis_in_word or every start in 0..at { not splits_word(chars, start) }

    if chars[at] == '*' {
      end = end_of_asterisks(chars, at)
      if is_quoted(chars, at, end) { fail EmphasisError.stray }
      next = next_span(span, end - at, chars.get(at - 1), chars.get(end))

      // This step and the one below keep the proof's search short.
      prove lettering(chars[at..], span.is_bold, span.is_italic)
        == lettering(chars[end..], next.is_bold, next.is_italic)

      is_mid_word = is_inside_word(chars, at)
      if next.is_bold != span.is_bold { bold_began_mid_word = next.is_bold and is_mid_word }
      if next.is_italic != span.is_italic { italic_began_mid_word = next.is_italic and is_mid_word }
      if (opens(span, next) and is_mid_word)
          or (opens(next, span) and does_word_go_on(chars, end)) {
        has_emphasis_in_word = true
      }

      // Every run starts or ends some emphasis, so one between two letters was noticed above.
      prove opens(span, next) or opens(next, span)
      prove not (unicode.is_letter('*') or unicode.is_digit('*'))
      prove if splits_word(chars, at) { is_visible_alphanumeric_at(chars, end) }
      prove every start in at + 1..end { not splits_word(chars, start) }

      if not span.text.is_empty() { spans.push(span) }
      span = next
      at = end
      continue
    }

    if chars[at] == '\\' and chars.get(at + 1) is some('*' | '\\') { at += 1 }
    began_mid_word = bold_began_mid_word or italic_began_mid_word

    // It may take in a dash or an ellipsis that ends its word, but not the word after that.
    has_word_ended = began_mid_word and (has_word_ended or starts_with_separator(chars[at..]))
    if has_word_ended and (chars[at].is_space() or can_spell_curse(chars[at])) {
      fail EmphasisError.mid_word
    }

    spec before = span
    span.text.push_char(chars[at])

    // The character keeps its span's style.
    prove letters_of(span)
      == letters_of(before)
        + [Letter { char: chars[at], is_bold: span.is_bold, is_italic: span.is_italic }]
    at += 1
  }

  if is_stressed(span) { fail EmphasisError.unclosed }
  if not span.text.is_empty() { spans.push(span) }
  Dialogue { with_markup: text, spans, has_emphasis_in_word }
}

pub spec data Letter { char: Char, is_bold: Bool, is_italic: Bool }

// What the letterer should see: every character but the marks, in the style that they call for.
pub spec fn lettering(typed: [Char], is_bold: Bool, is_italic: Bool) -> [Letter] {
  decreases typed.size

  // Whatever the marks do, nothing else is lost, added or moved.
  claim result.map(letter => letter.char).filter(char => char is not '*' | '\\')
    == typed.filter(char => char is not '*' | '\\')

  match typed {
    [] => []
    ['*', '*', ..] => lettering(typed[2..], not is_bold, is_italic)
    ['*', ..] => lettering(typed[1..], is_bold, not is_italic)
    ['\\', '*' | '\\', ..] =>
      [Letter { char: typed[1], is_bold, is_italic }] + lettering(typed[2..], is_bold, is_italic)
    [char, ..] => [Letter { char, is_bold, is_italic }] + lettering(typed[1..], is_bold, is_italic)
  }
}

// Whether the asterisks that start or end italics are odd in number.
pub spec fn has_unpaired_asterisk(typed: [Char]) -> Bool {
  decreases typed.size

  match typed {
    [] => false
    ['*', '*', ..] | ['\\', '*' | '\\', ..] => has_unpaired_asterisk(typed[2..])
    ['*', ..] => not has_unpaired_asterisk(typed[1..])
    [_, ..] => has_unpaired_asterisk(typed[1..])
  }
}

// Whether each asterisk has just one \ before it.
pub spec fn escapes_each_asterisk(typed: [Char]) -> Bool {
  every at, char in typed {
    if char == '*' {
      typed.get(at - 1) is some('\\') and typed.get(at - 2) is not some('\\')
    }
  }
}

pub spec fn letters_in(spans: [Span]) -> [Letter] { spans.flat_map(span => letters_of(span)) }

spec fn letters_of(span: Span) -> [Letter] {
  span.text.chars.remaining()
    .map(char => Letter { char, is_bold: span.is_bold, is_italic: span.is_italic })
}

// Whether asterisks begin at `start`, and have a letter or a digit on each side.
spec fn splits_word(typed: [Char], start: Int) -> Bool {
  is_visible_alphanumeric_at(typed, start - 1) and any end in start + 1..typed.size {
    is_visible_alphanumeric_at(typed, end) and every at in start..end { typed.get(at) is some('*') }
  }
}

// A letter is never a mark, but the prover can't see that. Some invisible fillers are letters.
spec fn is_visible_alphanumeric_at(chars: [Char], at: Int) -> Bool {
  is_alphanumeric_at(chars, at)
    and chars.get(at) is some(c)
    and unicode.category(c) is not :nonspacing_mark | :spacing_mark | :enclosing_mark
    and not unicode.is_default_ignorable(c)
}

fn end_of_asterisks(chars: [Char], start: Size) -> Size {
  require start <= chars.size
  claim start <= result <= chars.size and chars.get(result) is not some('*')
  claim every at in start..result { chars[at] == '*' }

  var end = start
  while chars.get(end) is some('*') { end += 1 }
  end
}

// Returns the empty span that follows a run of asterisks, given the characters around the run.
fn next_span(span: Span, asterisks: Int, before: Char?, after: Char?) -> Span {
  if asterisks > 3 { fail EmphasisError.stray }
  next = Span {
    text: "",
    is_bold: span.is_bold != (asterisks >= 2),
    is_italic: span.is_italic != (asterisks != 2),
  }

  if opens(span, next) and not is_ink(after) { fail EmphasisError.stray }
  if opens(next, span) and not is_ink(before) { fail EmphasisError.stray }
  next
}

fn opens(span: Span, next: Span) -> Bool {
  (next.is_bold and not span.is_bold) or (next.is_italic and not span.is_italic)
}

fn is_stressed(span: Span) -> Bool { span.is_bold or span.is_italic }

fn is_ink(char: Char?) -> Bool { char is some(c) and not c.is_space() }

// Whether the asterisks in start..end stand alone, as in (*) or "*".
fn is_quoted(chars: [Char], start: Size, end: Size) -> Bool {
  (some(open), some(close)) = (chars.get(start - 1), chars.get(end)) else return false
  match (open, close) {
    ('(', ')') | ('[', ']') | ('“', '”') | ('‘', '’') => true
    // A straight quote that touches a word belongs to that word, as in '*runnin'*'.
    ('"', '"') | ('\'', '\'') => not (is_word_at(chars, start - 2) or is_word_at(chars, end + 1))
    else => false
  }
}

fn is_word_at(chars: [Char], at: Int) -> Bool { chars.get(at) is some(c) and is_word_char(c) }

fn is_inside_word(chars: [Char], at: Int) -> Bool {
  claim if is_visible_alphanumeric_at(chars, at - 1) { result }

  before = chars[..at].last_where(c => not is_attached(c)) else return false
  can_spell_curse(before) or before is '!' | '?'
}

fn does_word_go_on(chars: [Char], at: Int) -> Bool {
  claim if is_visible_alphanumeric_at(chars, at) { result }

  chars[at..].first_where(c => not is_attached(c)) is some(after) and is_word_char(after)
}

// Such as an accent or a soft hyphen, which belongs to the character before it.
fn is_attached(c: Char) -> Bool {
  unicode.category(c) is :nonspacing_mark | :spacing_mark | :enclosing_mark
    or unicode.is_default_ignorable(c)
}

// Comics spell curses with symbols too, as in "#$*%".
fn can_spell_curse(c: Char) -> Bool {
  is_word_char(c) or c is '@' | '#' | '$' | '%' | '^' | '&' | '£' | '€'
}

fn is_word_char(c: Char) -> Bool { unicode.is_letter(c) or unicode.is_digit(c) }

// Spaces, dashes and ellipses separate words, and punctuation by itself isn't one.
pub fn Dialogue.word_count(self) -> Size {
  claim result == words_in(self)

  count_words(@spans.flat_map(span => span.text.char_list()))
}

fn count_words(chars: [Char]) -> Size {
  claim result == word_starts(chars, chars.size)

  var count: Size = 0, is_in_word = false
  for at, c in chars {
    invariant is_in_word == not is_between_words(chars, at)

    if is_word_char(c) {
      if not is_in_word { count += 1 }
      is_in_word = true
    } else if starts_with_separator(chars[at..]) {
      is_in_word = false
    }
  }

  count
}

fn starts_with_separator(chars: [Char]) -> Bool {
  chars is ['-', '-', ..] | ['.', '.', '.', ..] | ['—' | '–' | '…', ..]
    or (chars.first() is some(c) and c.is_space())
}

// Emphasis doesn't split a word, so the spans are read as one text.
pub spec fn words_in(dialogue: Dialogue) -> Int {
  chars = dialogue.spans.flat_map(span => span.text.chars.remaining())
  word_starts(chars, chars.size)
}

// A word starts at each letter or digit that's separated from all the earlier ones.
spec fn word_starts(chars: [Char], end: Int) -> Int {
  range_list(0, end).count(at => is_alphanumeric_at(chars, at) and is_between_words(chars, at))
}

pub proof fn final_asterisk_is_no_word(chars: [Char]) {
  claim word_starts(chars + ['*'], chars.size + 1) == word_starts(chars, chars.size)
}

pub proof fn first_asterisk_is_no_word(chars: [Char], end: Int) {
  require 0 <= end <= chars.size
  claim word_starts(['*'] + chars, end + 1) == word_starts(chars, end)

  if end > 0 {
    spec marked = ['*'] + chars
    first_asterisk_is_no_word(chars, end - 1)

    // The asterisk only moves each character along by one.
    prove is_between_words(marked, end) == is_between_words(chars, end - 1)
  }
}

spec fn is_between_words(chars: [Char], at: Int) -> Bool {
  every earlier in 0..at {
    if is_alphanumeric_at(chars, earlier) {
      any gap in earlier + 1..at { is_separator_at(chars, gap) }
    }
  }
}

spec fn is_alphanumeric_at(chars: [Char], at: Int) -> Bool {
  chars.get(at) is some(c) and (unicode.is_letter(c) or unicode.is_digit(c))
}

spec fn is_separator_at(chars: [Char], at: Int) -> Bool {
  match chars.get(at) {
    some('–' | '—' | '…') => true
    some('-') => chars.get(at + 1) is some('-')
    some('.') => chars.get(at + 1) is some('.') and chars.get(at + 2) is some('.')
    some(c) => c.is_space()
    none => false
  }
}
