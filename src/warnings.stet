// Points out what the parser accepted, but may have read in a way that the writer didn't mean.
// Without a warning, a forgotten @ would leave a line unlettered, a curse would lose its asterisks,
// and a mark on the wrong line would spoil a reveal.
import unicode
import ./report { Remark }
import ./script { Prose, Script }
import ./syntax

const no_at = `this looks like a balloon, but has no @. If that's right, begin the line with \`

const no_panel = "this looks like a heading, but only a PANEL or SCENE line is one. "
  + `If that's right, begin the line with \`

const second_paragraph = "this line is description, so it won't be lettered. "
  + `To continue the balloon, leave no blank line. If it's right, begin the line with \`

const in_word = `this balloon has emphasis inside a word. For a plain asterisk, write \*`

pub fn find(script: Script) -> List<Remark> {
  claim warns_of_each_balloon(result, script)
  claim every i in 1..result.size { result[i - 1].line <= result[i].line }

  (about_balloons(script) + about_prose(script)).sorted_by(remark => remark.line)
}

spec fn warns_of_each_balloon(remarks: [Remark], script: Script) -> Bool {
  every panel in script.panels {
    every balloon in panel.balloons {
      if balloon.dialogue.has_emphasis_in_word {
        remarks.has(Remark { line: balloon.line, message: in_word })
      }
    }
  }
}

fn about_balloons(script: Script) -> List<Remark> {
  claim warns_of_each_balloon(result, script)

  var remarks = List<Remark>()
  for panel in script.panels {
    for balloon in panel.balloons {
      if balloon.dialogue.has_emphasis_in_word {
        remarks.push(Remark { line: balloon.line, message: in_word })
      }
    }
  }

  remarks
}

fn about_prose(script: Script) -> List<Remark> {
  speakers = speakers_in(script)
  script.prose.filter_map(prose => {
    message = try warning_for(prose, speakers)
    Remark { line: prose.line, message }
  })
}

fn warning_for(prose: Prose, speakers: Set<Text>) -> Text? {
  if looks_like_heading(prose.text) or looks_like_scene(prose.text) { return no_panel }
  if looks_like_balloon(prose.text, speakers) { return no_at }
  if prose.is_second_paragraph { return second_paragraph }
  none
}

fn speakers_in(script: Script) -> Set<Text> {
  var speakers = Set<Text>()
  speakers.extend(["caption", "sfx"])
  for panel in script.panels {
    for balloon in panel.balloons {
      if balloon.speaker is some(name) { speakers.add(unicode.name_key(name)) }
    }
  }

  speakers
}

fn looks_like_heading(prose: Str) -> Bool {
  (label, rest) = unicode.split_prefix_where(prose, c => c is not ':' | '(')
  words = words_in(label)
  if words.is_empty() { return has_only_heading_words(rest) }  // as in "(big reveal)"
  words.all(word => names_heading(word.lower_ascii()) or is_filler(word.lower_ascii()))
    and words.any(word => names_heading(word.lower_ascii()))
}

fn has_only_heading_words(text: Str) -> Bool {
  words = words_in(text)
  not words.is_empty() and words.all(word => is_heading_word(word.lower_ascii()))
}

fn words_in(text: Str) -> List<Str> {
  unicode.split_where(text, c => not unicode.is_letter(c)).filter(word => not word.is_empty())
}

fn names_heading(word: Str) -> Bool { is_heading_word(word) or word is "panels" | "pages" }

fn is_heading_word(word: Str) -> Bool {
  word is "panel" | "page" | "big" | "splash" | "spread" | "reveal"
}

// A hyphen separates words, so these spell every number up to ninety-nine.
fn is_filler(word: Str) -> Bool {
  word is "double" | "full" | "and"
    or word is "one" | "two" | "three" | "four" | "five" | "six" | "seven" | "eight" | "nine"
    or word is "ten" | "eleven" | "twelve" | "thirteen" | "fourteen" | "fifteen" | "sixteen"
    or word is "seventeen" | "eighteen" | "nineteen"
    or word is "twenty" | "thirty" | "forty" | "fifty" | "sixty" | "seventy" | "eighty" | "ninety"
}

fn looks_like_scene(prose: Str) -> Bool {
  (first_word, rest) = syntax.split_first_word(prose)
  first_word is "Scene" | "scene" and not rest.cut(':').0.chars.any(c => unicode.is_letter(c))
}

fn looks_like_balloon(prose: Str, speakers: Set<Text>) -> Bool {
  (name, rest) = syntax.split_name(prose) else return false
  if not leads_to_colon(rest) { return false }
  is_in_capitals =
    name.chars.any(c => unicode.is_upper(c)) and not name.chars.any(c => unicode.is_lower(c))
  is_in_capitals or speakers.has(unicode.name_key(name))
}

// Whether only pairs of parentheses come before a colon. The outer ones needn't all be closed.
fn leads_to_colon(text: Str) -> Bool {
  var depth = 0, may_be_colon = true
  for c in text.chars {
    if c.is_space() { continue }
    if c == ':' and may_be_colon { return true }
    if c != '(' and depth == 0 { return false }
    if c == '(' { depth += 1 } else if c == ')' { depth -= 1 }
    may_be_colon = c == ')'
  }

  false
}
