// Points out what the parser accepted, but may have read in a way that the writer didn't mean.
// Without a warning, a forgotten @ would leave a line unlettered, a curse would lose its asterisks,
// and a mark on the wrong line would spoil a reveal.
import unicode
import ./report { Remark }
import ./script { Script }
import ./syntax

const no_at = `this looks like a balloon, but has no @. If that's right, begin the line with \`

const no_panel =
  `this looks like a heading, but only a PANEL line is one. If that's right, begin the line with \`

const in_word = `this balloon has emphasis inside a word. For a plain asterisk, write \*`

// `script` is what the parser made of `text`.
pub fn find(text: Str, script: Script) -> List<Remark> {
  (about_balloons(script) + about_prose(text, script)).sorted_by(remark => remark.line)
}

fn about_balloons(script: Script) -> List<Remark> {
  var remarks = List<Remark>()
  for panel in script.panels {
    for balloon in panel.balloons {
      if balloon.dialogue.has_emphasis_in_word {
        remarks.push(Remark { line: balloon.line, message: in_word })
      }
    }
  }

  remarks
}

fn about_prose(text: Str, script: Script) -> List<Remark> {
  speakers = speakers_in(script)
  var remarks = List<Remark>()
  for index, typed in text.lines() {
    line = index + 1
    if line < script.panels[0].line or syntax.split_indent(typed).1.starts_with(`\`) { continue }
    read = syntax.read_line(typed) catch _ { panic("the parser accepted every line") }
    :prose(prose) = read else continue
    if looks_like_heading(prose) {
      remarks.push(Remark { line, message: no_panel })
    } else if looks_like_balloon(prose, speakers) {
      remarks.push(Remark { line, message: no_at })
    }
  }

  remarks
}

fn speakers_in(script: Script) -> Set<Text> {
  var speakers = Set<Text>()
  speakers.extend(["caption", "sfx"])
  for panel in script.panels {
    for balloon in panel.balloons {
      if balloon.speaker is some(name) { speakers.add(unicode.name_key(name)) }
    }
  }

  speakers
}

fn looks_like_heading(prose: Str) -> Bool {
  words =
    unicode.split_where(prose, c => not unicode.is_letter(c)).filter(word => not word.is_empty())
  not words.is_empty() and words.all(word => is_heading_word(word.lower_ascii()))
}

fn is_heading_word(word: Str) -> Bool {
  word is "panel" | "page" | "big" | "splash" | "spread" | "reveal"
}

fn looks_like_balloon(prose: Str, speakers: Set<Text>) -> Bool {
  (name, _, _) = syntax.split_cue(prose) else return false
  is_in_capitals =
    name.chars.any(c => unicode.is_upper(c)) and not name.chars.any(c => unicode.is_lower(c))
  is_in_capitals or speakers.has(unicode.name_key(name))
}
