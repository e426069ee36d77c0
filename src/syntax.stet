// Reads one line of a script, without looking at the lines around it.
import unicode
import ./script { Kind, Scale }

pub type Line = blank | comment | scene(Text) | heading(Heading) | cue(Cue) | prose(Text)

pub data Heading { scale: Scale = :normal, is_reveal: Bool = false }

// The first line of a balloon, such as "@MARA (whisper, off): Over here."
pub data Cue { speaker: Text?, kind: Kind, notes: List<Text>, text: Text }

pub type Problem =
  | unknown_mark(Text)
  | two_sizes
  | bad_cue
  | two_kinds
  | control_character
  | soft_break

pub fn Problem.message(self) -> Text {
  match self {
    :unknown_mark(word) =>
      "\"{word}\" isn't big, splash, spread or reveal. Description goes on the next line, "
        + `after a \ if it begins with "Panel"`
    :two_sizes => "a panel can be only one of big, splash and spread"
    :bad_cue => "a balloon is written as @NAME: text, or @NAME (type): text"
    :two_kinds => "a balloon can have only one type"
    :control_character => "this line has a control character. Save the script as plain text"
    :soft_break => "this line has a soft line break (U+2028 or U+2029). Type a plain Return there"
  }
}

pub fn read_line(line: Str) -> Line {
  if line.chars.any(c => is_control(c)) { fail Problem.control_character }

  // Some editors show these as new lines and others don't, so the writer could mean either.
  if line.chars.any(c => c is '\u{2028}' | '\u{2029}') { fail Problem.soft_break }

  text = unicode.trim(split_indent(line).1)
  if text.is_empty() { return :blank }
  if text.starts_with("//") { return :comment }
  if text.strip_prefix(`\`) is some(rest) {
    // In a balloon's second line, \* and \\ are the dialogue's own escapes.
    return :prose(if rest.get(0) is some('*' | '\\') { text } else { rest })
  }

  if text.strip_prefix("@") is some(rest) { return :cue(read_cue(rest)) }

  // Any line that begins with the word is a heading, so that a mistyped mark is refused, and
  // doesn't quietly join two panels. In lower case it's likelier to be the end of a sentence.
  (first_word, rest) = split_first_word(text)
  if first_word is "PANEL" | "Panel" { return :heading(read_marks(rest)) }
  if first_word == "SCENE" { return :scene(text) }
  :prose(text)
}

// Whether the writer has put a \ before the line's text.
pub fn is_escaped(line: Str) -> Bool { split_indent(line).1.starts_with(`\`) }

pub fn split_first_word(text: Str) -> (Str, Str) {
  unicode.split_prefix_where(text, c => unicode.is_letter(c))
}

// Returns a line's indent, and the rest of it. What can't be seen, such as a byte order mark, is
// part of the indent, so that it can't turn a heading, a balloon or a comment into description.
fn split_indent(line: Str) -> (Str, Str) {
  unicode.split_prefix_where(line, c => c.is_space() or unicode.is_default_ignorable(c))
}

// How many columns in a line starts. Editors have a tab stop at every eighth or every fourth.
pub type Indent { with_wide_tabs: Int, with_narrow_tabs: Int }

pub fn indent_of(line: Str) -> Indent {
  (indent, _) = split_indent(line)
  Indent { with_wide_tabs: columns_in(indent, 8), with_narrow_tabs: columns_in(indent, 4) }
}

// Whether this is further in than `other`, with the wide tabs that a script is read by.
pub fn Indent.is_past(self, other: Indent) -> Bool { @with_wide_tabs > other.with_wide_tabs }

// Whether it's further in with narrow tabs too, and so in any editor.
pub fn Indent.is_clearly_past(self, other: Indent) -> Bool {
  @is_past(other) and @with_narrow_tabs > other.with_narrow_tabs
}

fn columns_in(indent: Str, tab_width: Int) -> Int {
  var columns = 0
  for c in indent.chars {
    columns += if c == '\t' {
      tab_width - columns % tab_width
    } else if c.is_space() {
      1
    } else {
      0
    }
  }

  columns
}

fn is_control(c: Char) -> Bool { c != '\t' and (Int(c) < 0x20 or 0x7f <= Int(c) <= 0x9f) }

// A writer's own panel number is ignored, since panels are numbered again on each page.
fn read_marks(text: Str) -> Heading {
  var heading = Heading {}
  for word in unicode.split_where(text, c => c.is_space() or is_heading_punctuation(c)) {
    if word.bytes.all(byte => byte.is_digit()) { continue }
    mark = word.lower_ascii()
    if mark == "reveal" {
      heading.is_reveal = true
      continue
    }

    scale = Scale.from_name(mark) else fail Problem.unknown_mark(word)
    if heading.scale is not :normal { fail Problem.two_sizes }
    heading.scale = scale
  }

  heading
}

fn is_heading_punctuation(c: Char) -> Bool {
  c is ',' | '.' | ':' | '(' | ')' | '[' | ']' | '-' | '–' | '—'
}

fn read_cue(line: Str) -> Cue {
  (name, directions, text) = split_cue(line) else fail Problem.bad_cue
  if name.is_empty() { fail Problem.bad_cue }

  var kind = unnamed_kind(name), notes = List<Text>()
  speaker: Text? = if kind is none { name } else { none }
  for piece in directions.split(',') {
    direction = unicode.trim(piece)
    if Kind.from_name(direction.lower_ascii()) is some(named) {
      if kind is not none { fail Problem.two_kinds }
      kind = named
    } else if not direction.is_empty() {
      notes.push(direction)
    }
  }

  Cue { speaker, kind: kind else :speech, notes, text }
}

// Returns the name, what's in parentheses, and the text. The last two may have colons of their own.
fn split_cue(line: Str) -> (Str, Str, Str)? {
  (name, rest) = try split_name(line)
  if rest.strip_prefix(":") is some(text) { return (name, "", unicode.trim(text)) }

  (directions, some(after)) = (try rest.strip_prefix("(")).cut(')') else return none
  text = try unicode.trim(after).strip_prefix(":")
  (name, directions, unicode.trim(text))
}

// Cuts a line just before its first colon or parenthesis.
pub fn split_label(line: Str) -> (Str, Str) {
  unicode.split_prefix_where(line, c => c is not ':' | '(')
}

// Returns a speaker's name, and the rest of the line from the colon or parenthesis that ends it.
// There's no name if it would end inside a time, such as 3:00, since its own colon is then missing.
pub fn split_name(line: Str) -> (Str, Str)? {
  (name, rest) = split_label(line)
  if name.bytes.last() is some('0'..='9') and rest.bytes is [':', '0'..='9', ..] { return none }
  (unicode.trim(name), rest)
}

// CAPTION and SFX stand where a speaker's name would.
fn unnamed_kind(name: Str) -> Kind? {
  match name.lower_ascii() {
    "caption" => :caption
    "sfx" => :sfx
    else => none
  }
}
