import server/scenarios { CommandResult, run_command, write_file }
import ./command { Asked, document_paths, one_panel_plan, refused, saved, with_tool }
import ./drafts { Drafts }

fn in_any(text: Str) -> Dialogue { parse(text, is_caption: each(false, true)) }
fn in_caption(text: Str) -> Dialogue { parse(text, is_caption: true) }

test "an asterisk at the end of a balloon is read as if it had a backslash" {
  words = each("Not since Paris.", "KRAK", "<Run!>", "*Paris*.", "**Paris**.", "é", "#$@!", "(")
  expect in_any("{words}*") == dialogue.parse(words + `\*`)
  expect not in_any("{words}*").has_emphasis_in_word
}

test "an asterisk that closes italics at the end of a balloon isn't a mark" {
  text = each("*Run!*", "Not *now*", "***No***", "*a **b** c*", "f*ck*", `*a\\*`)
  expect in_any(text) == dialogue.parse(text)
}

test "a mark anywhere else needs its backslash, and so does a double one" {
  expect in_any(each("*", "Rome. *", "Rome.\u{a0}*", "Rome.* Yes", "Rome.*)")) fails _
  expect in_any(each("Rome.**", "Rome.***", "**Rome***", `Rome.\**`, `Rome.\\*`)) fails _
}

test "a mark doesn't hide a mistake in the rest of its balloon, or get the blame for it" {
  expect in_any("**Not since Paris.*") fails :unclosed
  expect in_any("5 * 3.*") fails :stray
  expect in_any("f**k this s**t*") fails :mid_word
  expect in_any("m*therf*cker*").has_emphasis_in_word
}

test "an asterisk at the start of a caption is read as if it had a backslash" {
  words = each("See issue 3.", "See *Keeper* #3.", "See *Keeper*", "See (**3**)", "é", `\*`)
  expect in_caption("*{words}") == dialogue.parse(`\*` + words)
  expect not in_caption("*{words}").has_emphasis_in_word
  expect parse("*{words}", is_caption: false) fails _
}

test "an asterisk that opens italics at the start of a caption isn't a mark" {
  text = each("*Meanwhile...*", "*Keeper* was late.", "*A* or *B*", "*I said **no***", "*Sh*t.")
  expect in_caption(text) == dialogue.parse(text)
}

test "a caption's first asterisk needs its backslash if it's double, or before a space" {
  expect in_caption(each("* See", "*\u{a0}See", "**See", "***See", "(*See", "See *3")) fails _
}

test "a caption may have a mark at each end, if they don't read as italics" {
  expect in_caption("*See *Keeper* #3.*").with_markup == `\*See *Keeper* #3.\*`
}

test "a mark that could be at either end is where it leaves whole words in italic" {
  expect in_caption("*Paris*.*").with_markup == `*Paris*.\*`
  expect in_caption("*Ed.--*Keeper*").with_markup == `\*Ed.--*Keeper*`
  expect in_caption(each("*Holy sh*t.*", "*Wait...*--no*")) fails :unclosed
}

test "a caption's mistake is the same with a mark or italics before it" {
  start = each("*See", "*Oh*")
  expect in_caption("{start} *Keeper #3.") fails :unclosed
  expect in_caption("{start} 5 * 3") fails :stray
  expect in_caption("{start} f**k this s**t") fails :mid_word
}

test "an asterisk that isn't in a footnote mark's place is refused" with scenarios {
  with_tool(() => {
    unclosed = "this emphasis is never closed"
    stray = "asterisks have to touch the words they stress"
    (balloons, line, message) = each(
      ("@MARA: *See issue 3.", 2, unclosed),
      ("@MARA: Not since Paris.*\n@JON: Or Rome. *", 3, stray),
      ("@CAPTION: *See issue 3.\n@JON: Or Rome.**", 3, stray),
      ("@MARA: Not since Paris.*\n  Remember?", 2, stray),
    )
    write_file("s.txt", "PANEL\n{balloons}\n")
    expect run_command("s.txt")
      == refused("s.txt:{line}: error: {message}. For a plain asterisk, write \\*\n")
  })
}

test "both documents show a footnote mark with its backslash" with scenarios {
  with_tool(() => {
    write_file("s.txt", "PANEL\n@MARA: Not since Paris.*\n@CAPTION: *See issue 3.\n")
    expect run_command("s.txt --out out") == CommandResult { stdout: one_panel_plan(6) }
    for path in document_paths {
      expect saved(path)
        .ends_with("    1. MARA: Not since Paris.\\*\n    2. CAPTION: \\*See issue 3.\n")
    }
  })
}

test "a caption with an asterisk at each end may have a mark at either, or none" with scenarios {
  with_tool(() => {
    input = "PANEL\n@CAPTION: *Paris*.*\n@CAPTION: *Ed.--*Keeper*\n@CAPTION: *Meanwhile...*\n"
    expect run_command("- --out o", input) == CommandResult { stdout: one_panel_plan(4) }
    expect saved("o/lettering-list.txt").ends_with(
      "    1. CAPTION: *Paris*.\\*\n    2. CAPTION: \\*Ed.--*Keeper*\n    3. CAPTION: *Meanwhile...*\n"
    )
  })
}

test "HTML shows a footnote mark as a plain asterisk, beside the emphasis" with scenarios {
  with_tool(() => {
    write_file(
      "s.txt",
      "PANEL\n@MARA: Not since\n  **Paris**.*\n@CAPTION: *See *Keeper* #3. --Ed.\n",
    )
    expect run_command("s.txt --html --out o") == CommandResult { stdout: one_panel_plan(7) }
    for path in ["o/artist-script.html", "o/lettering-list.html"] {
      expect saved(path).contains("<dd>Not since <b>Paris</b>.*</dd>")
      expect saved(path).contains("<dd>*See <i>Keeper</i> #3. --Ed.</dd>")
    }
  })
}

test "footnote marks aren't words, and needn't come in pairs" with scenarios {
  with_tool(() => {
    write_file(
      "s.txt",
      "PANEL\n@IVAN (shout): <Run!>*\n@SFX: KRAK*\nPANEL\n@EDITOR (caption): *Translated from Russian.\n",
    )
    expect run_command("s.txt --words 4") == CommandResult {
      stdout: """
        Page  Side   Line  Words  Panels
           1  right     1      4  [ ] [ ]

        1 page, 2 panels, 0 conflicts

        """,
    }
  })
}

test "taking out a drawn script's footnote marks changes nothing that's printed" (
  drawn: Drafts,
  asked: Asked,
) with scenarios {
  with_tool(() => {
    marked = drafts.typed_out(drawn).0
    unmarked = marked.replace(".*\n", ".\n").replace(": *", ": ")
    command = "- {asked.options()}"
    expect run_command(command, input: marked) == run_command(command, input: unmarked)
  })
}
