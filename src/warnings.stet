// Points out what the parser accepted, but may have read in a way that the writer didn't mean.
// Without a warning, a forgotten @ would leave a line unlettered, a curse would lose its asterisks,
// and a mark on the wrong line would spoil a reveal.
import unicode
import ./report { Remark }
import ./script { Prose, Script }
import ./syntax

const missing_at = `this looks like a balloon, but has no @. If that's right, begin the line with \`

const not_a_heading = "this looks like a heading, but only a PANEL or SCENE line is one. "
  + `If that's right, begin the line with \`

const second_paragraph = "this line is description, so it won't be lettered. "
  + `To continue the balloon, leave no blank line. If it's right, begin the line with \`

const in_word = `this balloon has emphasis inside a word. For a plain asterisk, write \*`

pub fn find(script: Script) -> List<Remark> {
  claim warns_of_each_balloon(result, script)
  claim every i in 1..result.size { result[i - 1].line <= result[i].line }

  (about_balloons(script) + about_prose(script)).sorted_by(remark => remark.line)
}

spec fn warns_of_each_balloon(remarks: [Remark], script: Script) -> Bool {
  every panel in script.panels {
    every balloon in panel.balloons {
      if balloon.dialogue.has_emphasis_in_word {
        remarks.has(Remark { line: balloon.line, message: in_word })
      }
    }
  }
}

fn about_balloons(script: Script) -> List<Remark> {
  claim warns_of_each_balloon(result, script)

  var remarks = List<Remark>()
  for panel in script.panels {
    for balloon in panel.balloons {
      if balloon.dialogue.has_emphasis_in_word {
        remarks.push(Remark { line: balloon.line, message: in_word })
      }
    }
  }

  remarks
}

fn about_prose(script: Script) -> List<Remark> {
  speakers = speakers_in(script)
  script.prose.filter_map(prose => {
    message = try warning_for(prose, speakers)
    Remark { line: prose.line, message }
  })
}

fn warning_for(prose: Prose, speakers: Set<Text>) -> Text? {
  if looks_like_heading(prose.text) or looks_like_scene(prose.text) { return not_a_heading }
  if looks_like_balloon(prose.text, speakers) { return missing_at }
  if prose.is_second_paragraph { return second_paragraph }
  none
}

fn speakers_in(script: Script) -> Set<Text> {
  var speakers = Set<Text>()
  speakers.extend(["caption", "sfx"])
  for panel in script.panels {
    for balloon in panel.balloons {
      if balloon.speaker is some(name) { speakers.add(unicode.name_key(name)) }
    }
  }

  speakers
}

// What a word may do in a line that looks like a heading.
table WordKind | names_heading: Bool | allowed_in_label: Bool | allowed_in_aside: Bool {
  singular     | true                | true                   | true
  plural       | true                | true                   | false
  filler       | false               | true                   | false
  other        | false               | false                  | false
}

// A line is judged by its label, such as "PAGE TWO" in "PAGE TWO (big): Rain." With no words there,
// it's an aside, such as "(big reveal)", and is judged whole. Either way, some word has to name a
// heading, and all of them have to be allowed there.
fn looks_like_heading(prose: Str) -> Bool {
  (label, _) = syntax.split_label(prose)
  is_aside = not has_letter(label)
  judged = if is_aside { prose } else { label }
  var is_named = false
  for word in unicode.split_where(judged, c => not unicode.is_letter(c)) {
    if word.is_empty() { continue }
    kind = kind_of(word)
    is_allowed = if is_aside { kind.allowed_in_aside } else { kind.allowed_in_label }
    if not is_allowed { return false }
    if kind.names_heading { is_named = true }
  }

  is_named
}

fn kind_of(word: Str) -> WordKind {
  match word.lower_ascii() {
    "panel" | "page" | "big" | "splash" | "spread" | "reveal" => :singular
    "panels" | "pages" => :plural
    "double" | "full" | "and" => :filler
    // A hyphen separates words, so these spell every number up to ninety-nine.
    "one" | "two" | "three" | "four" | "five" | "six" | "seven" | "eight" | "nine" => :filler
    "ten" | "eleven" | "twelve" | "thirteen" | "fourteen" | "fifteen" | "sixteen" => :filler
    "seventeen" | "eighteen" | "nineteen" => :filler
    "twenty" | "thirty" | "forty" | "fifty" | "sixty" | "seventy" | "eighty" | "ninety" => :filler
    else => :other
  }
}

fn looks_like_scene(prose: Str) -> Bool {
  (first_word, rest) = syntax.split_first_word(prose)
  first_word is "Scene" | "scene" and not has_letter(rest.cut(':').0)
}

fn has_letter(text: Str) -> Bool { text.chars.any(c => unicode.is_letter(c)) }

fn looks_like_balloon(prose: Str, speakers: Set<Text>) -> Bool {
  (name, rest) = syntax.split_name(prose) else return false
  if not leads_to_colon(rest) { return false }
  is_in_capitals =
    name.chars.any(c => unicode.is_upper(c)) and not name.chars.any(c => unicode.is_lower(c))
  is_in_capitals or speakers.has(unicode.name_key(name))
}

// Whether only pairs of parentheses come before a colon. The outer ones needn't all be closed.
fn leads_to_colon(text: Str) -> Bool {
  var depth = 0, may_be_colon = true
  for c in text.chars {
    if c.is_space() { continue }
    if c == ':' and may_be_colon { return true }
    if c != '(' and depth == 0 { return false }
    if c == '(' { depth += 1 } else if c == ')' { depth -= 1 }
    may_be_colon = c == ')'
  }

  false
}
