import ./dialogue { Span }
import ./parser

// The line that's given is the script's fifth.
fn warnings_for(line: Str) -> List<Remark> {
  text = "TITLE: Rain\nPANEL\n@Zoë: Hello.\n\n{line}"
  find(text, parser.parse(text))
}

test "a balloon without its @ gets a warning" {
  expect warnings_for(
    each("JON: Hi.", "ZOË (off): Hi.", "zoë: Hi.", "Caption: Later.", "sfx: krak")
  ) == [Remark { line: 5, message: no_at }]
}

test "a mark on a line of its own gets a warning" {
  expect warnings_for(each("REVEAL", "(big reveal)", "panel 2 spread", "PAGE 3", "Splash"))
    == [Remark { line: 5, message: no_panel }]
}

test "ordinary description, comments and escaped lines get none" {
  line = each(
    "A big splash.",
    "Two things: rain and mud.",
    "9:00",
    `\NOTE: rain`,
    "// JON: Hi.",
    "* * *",
  )
  expect warnings_for(line) == []
}

// Looks at what HTML will show, and not at the asterisks that were typed.
fn changes_style_in_word(before: Span, after: Span) -> Bool {
  starts = after.is_bold > before.is_bold or after.is_italic > before.is_italic
  ends = after.is_bold < before.is_bold or after.is_italic < before.is_italic
  (starts and before.text.chars.last() is some('é' | '$')) or (ends and after.text.starts_with("é"))
}

test "every short balloon is warned of just when its style changes inside a word" {
  pieces = ["é", "$", " ", ",", "*", "**", `\*`]
  first = each(pieces)
  for code in 0..7.pow(5) {
    rest = List.filled_by(5, at => pieces[code / 7.pow(at) % 7]).join("")
    text = "PANEL\n@A: {first}{rest}"
    read = parser.parse(text) catch _ { continue }
    spans = read.panels[0].balloons[0].dialogue.spans
    is_in_word = any at in 1..spans.size { changes_style_in_word(spans[at - 1], spans[at]) }
    expect (text, find(text, read).map(it => it.line)) == (text, if is_in_word { [2] } else { [] })
  }
}

test "emphasis is warned of after any part of a word or a curse, and before a letter or a digit" {
  marks = each("*", "**", "***")
  for word in ["ж", "字", "7", "٣", "e\u{301}", "a\u{ad}", "का"] {
    expect warnings_for("@A: {word}{marks}oh{marks}").size == 1
    expect warnings_for("@A: {marks}oh{marks}{word}").size == 1
  }

  for symbol in "!?@#$%^&£€".chars {
    expect warnings_for("@A: {symbol}{marks}oh{marks}").size == 1
    expect warnings_for("@A: {marks}oh{marks}{symbol}") == []
  }

  for other in ["(", ")", "'", "’", `"`, "-", "--", "…", ".", "¿", `\*`, `\\`] {
    expect warnings_for("@A: so{other}{marks}oh{marks}{other}so") == []
  }
}

test "an accent or an invisible character doesn't hide the rest of a word from the warning" {
  attached = each("\u{301}", "ा", "\u{ad}", "\u{200c}")
  expect warnings_for("@A: **un**{attached}believable").size == 1
  expect warnings_for("@A: **un**{attached} believable") == []
}
