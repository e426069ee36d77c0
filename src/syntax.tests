test "a heading takes marks in any order and case, and ignores a number" {
  expect read_line(each("PANEL", "Panel 3.", " Panel12:", "PANEL normal")) == :heading(Heading {})
  expect read_line(each("PANEL big reveal", "Panel 2 (REVEAL, Big)", "PANEL - reveal big"))
    == :heading(Heading { scale: :big, is_reveal: true })
  expect read_line("PANEL splash") == :heading(Heading { scale: :splash })
  expect read_line("PANEL spread") == :heading(Heading { scale: :spread })
}

test "a heading's punctuation is ignored" {
  punctuation = each(",", ".", ":", "(", ")", "[", "]", "-", "–", "—")
  expect read_line("PANEL 2{punctuation}reveal") == :heading(Heading { is_reveal: true })
}

test "a heading that can't be understood is refused" {
  expect read_line("PANEL revael") fails :unknown_mark("revael")
  expect read_line("Panel borders are jagged.") fails :unknown_mark("borders")
  expect read_line("PANEL big spread") fails :two_sizes
}

test "a line whose first word is SCENE is kept whole, but for the space around it" {
  text = each("SCENE", "SCENE 2: The roof", "SCENE2", "SCENE: big *reveal  //\t@A: x")
  expect read_line("\u{feff}\t{text} ") == :scene(text)
}

fn cue(speaker: Text?, kind: Kind, notes: List<Text>, text: Str) -> Line {
  :cue(Cue { speaker, kind, notes, text })
}

test "a cue has a speaker, a type and notes" {
  expect read_line("@MARA: At 9:00 (sharp).") == cue("MARA", :speech, [], "At 9:00 (sharp).")
  expect read_line("@ Old Zoë (off, Whisper) : Hi") == cue("Old Zoë", :whisper, ["off"], "Hi")
  expect read_line("@CAPTION (clock at 9:00): Late")
    == cue(none, :caption, ["clock at 9:00"], "Late")
  expect read_line("@sfx:KRAK") == cue(none, :sfx, [], "KRAK")
  expect read_line("@RADIO: Mayday") == cue("RADIO", :speech, [], "Mayday")
}

test "every type can be given to a speaker" {
  kind = each(Kind.all)
  expect read_line("@MARA ({kind.name}): Oh") == cue("MARA", kind, [], "Oh")
}

test "a cue that can't be understood is refused" {
  expect read_line(
    each("@", "@MARA hello", "@: hi", "@MARA (off: hi", "@MARA (off) hi: there")
  ) fails :bad_cue
  expect read_line(each("@MARA (shout, whisper): hi", "@SFX (thought): hi")) fails :two_kinds
}

test "anything else is prose, even if it looks like dialogue" {
  text = each(
    "CLOSE ON: her hand",
    "Panels of oak line the room.",
    "* a list item",
    "panel.",
    "Scene 2: The roof",
    "scene",
    "SCENES of war.",
    "(SCENE 2)",
    `\*sigh\*`,
    `\\server`,
  )
  expect read_line("  {text} ") == :prose(text)
  expect read_line(`\Panel borders are jagged.`) == :prose("Panel borders are jagged.")
  expect read_line(`\SCENE of the crime`) == :prose("SCENE of the crime")
  expect read_line(`\@home is on the screen.`) == :prose("@home is on the screen.")
}

test "blank lines, comments and control characters" {
  expect read_line(each("", " \t\u{a0}")) == :blank
  expect read_line("  // PANEL") == :comment
  expect read_line(each("PANEL\rRain.", "a\u{1b}[2J", "a\u{0}")) fails :control_character
}

test "every line break and control character but a tab is refused, and no other character is" {
  for code in 0..=0x10ffff {
    char = Char.of(u32(code)) else continue
    if char != '\t' and unicode.category(char) is :control {
      expect read_line("a{char}b") fails :control_character
    } else if unicode.category(char) is :line_separator | :paragraph_separator {
      expect read_line("a{char}b") fails :soft_break
    } else {
      expect read_line("a{char}b") == :prose("a{char}b")
    }
  }
}
