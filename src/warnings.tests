import server/scenarios { CommandResult, run_command, write_file }
import ./command { one_panel_plan, saved, with_tool }
import ./dialogue { Span }
import ./parser
import ./sequences { every_sequence }

// Two warnings as the writer sees them. They're written out, and not taken from the code.
const printed_for_missing_at =
  "warning: this looks like a balloon, but has no @. If that's right, begin the line with \\\n"

const printed_for_heading =
  "warning: this looks like a heading, but only a PANEL or SCENE line is one. "
    + "If that's right, begin the line with \\\n"

// The line that's given is the script's fifth.
fn warnings_for(line: Str) -> List<Remark> {
  find(parser.parse("TITLE: Rain\nPANEL\n@Zoë: Hello.\n\n{line}"))
}

// A missing @

test "a balloon without its @ gets a warning" {
  expect warnings_for(
    each("JON: Hi.", "ZOË (off): Hi.", "zoë: Hi.", "Caption: Later.", "sfx: krak")
  ) == [Remark { line: 5, message: missing_at }]
}

test "a balloon without its @ gets a warning, though it has two pairs of parentheses"
    with scenarios {
  with_tool(() => {
    expect run_command("-", input: "PANEL\nMARA (O.S.) (CONT'D): Run.\n")
      == CommandResult { stdout: one_panel_plan(0), stderr: "-:2: {printed_for_missing_at}" }
  })
}

table Aside | typed: Str {
  spaced    | " (O.S.)"
  tight     | "(CONT'D)"
  empty     | "\u{a0}()\t"
  timed     | " (at 9:05)"
  nested    | " (to Jon (in French) only)"
}

test "parentheses after a name never change whether it's warned of" (asides: List<Aside>) {
  typed = asides.map(aside => aside.typed).join("")
  for name in ["JON", "GUARD 2", "Zoë", "caption"] {
    expect warnings_for("{name}{typed}: Run (now).") == [Remark { line: 5, message: missing_at }]
    expect warnings_for("\\{name}{typed}: Run.") == []
    expect warnings_for("{name}{typed}") == []
    expect warnings_for("{name}{typed} has a sign{typed}: RUN.") == []
  }

  expect warnings_for("Two things{typed}: rain and mud.") == []
}

test "a parenthesis too many in a direction doesn't hide a missing @" {
  expect warnings_for("JON (off (weak): Run.") == [Remark { line: 5, message: missing_at }]
}

test "every short line has a speaker just when its first colon isn't inside a number" {
  pieces = ["B", "0", "9", "٣", " ", ":"]
  for middle in every_sequence(pieces, 5) {
    line = "A{middle.join("")}: Run."
    (before, some(after)) = line.cut(':') else panic("the line has a colon")
    has_speaker = not (["0", "9"].any(digit => before.ends_with(digit))
      and ["0", "9"].any(digit => after.starts_with(digit)))

    expect (line, warnings_for(line).map(it => it.message == missing_at))
      == (line, if has_speaker { [true] } else { [] })
    if has_speaker {
      balloon = parser.parse("PANEL\n@{line}").panels[0].balloons[0]
      expect balloon.speaker == before.trim() and balloon.dialogue.with_markup == after.trim()
    } else {
      expect syntax.read_line("@{line}") fails :bad_cue
    }
  }
}

test "a colon after parentheses ends a name, even with digits around them" {
  expect warnings_for("GUARD 2 (at 9:05):9 sharp.") == [Remark { line: 5, message: missing_at }]
  expect warnings_for("@GUARD 2 (at 9:05):9 sharp.") == []
}

test "a time gets no warning in description, and is fine in a balloon" with scenarios {
  with_tool(() => {
    write_file(
      "s.txt",
      "PANEL\nMARA (O.S.) (CONT'D): Run.\nINT. KITCHEN - 9:00 PM\n"
        + "@GUARD 2: 9:00 sharp,\n\tsir.\n\t@MARA (at 9:05): Too\n\t\tlate.\n",
    )
    expect run_command("s.txt")
      == CommandResult { stdout: one_panel_plan(5), stderr: "s.txt:2: {printed_for_missing_at}" }
  })
}

// Text that looks like a heading

test "a mark on a line of its own gets a warning" {
  expect warnings_for(each("REVEAL", "(big reveal)", "panel 2 spread", "PAGE 3", "Splash"))
    == [Remark { line: 5, message: not_a_heading }]
}

test "a mistyped heading stays description, and gets the warning for a heading" with scenarios {
  with_tool(() => {
    lines: List<Text> = [
      "panel 2, reveal: The door opens.",
      "Reveal: the killer.",
      "DOUBLE-PAGE SPREAD",
      "PAGE TWENTY-TWO",
      "PAGE 3 (five panels)",
      "Pages four and five",
      "(REVEAL)",
      "Spread across the table are maps.",
      "Two: a dog and a cat.",
      `\PAGE TWO`,
    ]
    write_file("s.txt", "PANEL\n{lines.join("\n")}\n")
    expect run_command("s.txt {each("", "-o out")}") == CommandResult {
      stdout: one_panel_plan(0),
      stderr: List.filled_by(7, at => "s.txt:{at + 2}: {printed_for_heading}").join(""),
    }
  })
}

test "a line in parentheses looks like a heading only without a number's name" with scenarios {
  with_tool(() => {
    expect run_command("-", input: "PANEL\n(page two)\n(big reveal)\n")
      == CommandResult { stdout: one_panel_plan(0), stderr: "-:3: {printed_for_heading}" }
  })
}

fn gets_heading_warning(line: Str) -> Bool {
  warnings_for(line) == [Remark { line: 5, message: not_a_heading }]
}

type Meaning = singular | plural | filler | other

table Term | meaning: Meaning {
  panel    | :singular
  page     | :singular
  big      | :singular
  splash   | :singular
  spread   | :singular
  reveal   | :singular
  panels   | :plural
  pages    | :plural
  double   | :filler
  full     | :filler
  twelve   | :filler
  spreads  | :other
  hundred  | :other
  door     | :other
}

test "every line of three words gets the warning for a heading just when they make one" {
  (first_gap, second_gap, count) = each(
    (" ", " and ", 3),
    ("-", " #2, ", 3),
    ("2", "\u{a0}—", 3),
    (" ", ": ", 2),
    (". ", " 3(", 2),
    (":", " (", 1),
    (" (", "): ", 1),
  )
  for terms in every_sequence(Term.all, 3) {
    label = terms[..count]
    is_heading = terms.all(term => term.meaning is :singular)
      or (label.any(term => term.meaning is :singular | :plural)
        and not label.any(term => term.meaning is :other))

    // The bracket keeps PANEL from being a real heading.
    line = "[{terms[0].name}{first_gap}{terms[1].name}{second_gap}{terms[2].name}]"
    for typed in [line, unicode.upper(line), line.replace("p", "P")] {
      expect (typed, gets_heading_warning(typed)) == (typed, is_heading)
    }

    expect warnings_for("\\{line}") == []
  }
}

test "a heading may spell out any number from one to ninety-nine" {
  units = ["", "one", "two", "three", "four", "five", "six", "seven", "eight", "nine"]
  teens = "ten eleven twelve thirteen fourteen fifteen sixteen seventeen eighteen nineteen"
  tens = "twenty thirty forty fifty sixty seventy eighty ninety"
  numbers = tens.words().list().flat_map(ten => units.map(unit => "{ten}-{unit}"))
    + teens.words().map(teen => "{teen}")
    + units[1..].map(unit => "{unit}")
  expect numbers.size == 99
  for number in numbers {
    expect gets_heading_warning("Page {number}") and warnings_for(number) == []
  }

  expect warnings_for("Page {each("zero", "one hundred", "first", "twentytwo", "twoé")}") == []
}

test "the warning for a heading comes in place of any other" {
  expect gets_heading_warning(each("REVEAL: the killer.", "  Page two", "  PAGE TWO (big): Rain."))
}

test "a scene's line that isn't in capitals gets the warning for a heading" {
  expect warnings_for(each("Scene 2: The roof", "scene 2", "Scene", "Scene: night", "  scene (2)."))
    == [Remark { line: 5, message: not_a_heading }]
}

test "a real scene's line gets no warning, and nor does a sentence about a scene" {
  line = each(
    "SCENE 2: The roof\nPANEL",
    "  SCENE: JON: Hi.\nPANEL",
    "Scene of carnage.",
    "Scene 2b: The roof",
    "Scene é: The roof",
    "Scenes: 2",
    "Scene reveal",
    `\Scene 2: The roof`,
  )
  expect warnings_for(line) == []
}

test "only SCENE in capitals begins a scene, and Scene gets a warning" with scenarios {
  with_tool(() => {
    write_file(
      "s.txt",
      """
        TITLE: T
        SCENE 1: The dock
        PANEL
        @A: Go now.
        PANEL

        SCENE 2: The big reveal
        // night

        PANEL
        Scene 3: Later
        \\SCENE of the crime
        PANEL big

        """,
    )
    expect run_command("s.txt") == CommandResult {
      stdout: """
        Page  Side   Line  Words  Panels
           1  right     3      2  [ ] [ ]  SCENE 1: The dock
           2  left     10      0  [ ] [big]  SCENE 2: The big reveal

        2 pages, 4 panels, 0 conflicts

        """,
      stderr: "s.txt:11: {printed_for_heading}",
    }
  })
}

test "the warning for a heading names both kinds" with scenarios {
  with_tool(() => {
    write_file("s.txt", "PANEL\nScene 2: The roof\nPANEL\n")
    expect run_command("s.txt") == CommandResult {
      stdout: """
        Page  Side   Line  Words  Panels
           1  right     1      0  [ ] [ ]

        1 page, 2 panels, 0 conflicts

        """,
      stderr: "s.txt:2: {printed_for_heading}",
    }
  })
}

// Emphasis inside a word

test "emphasis inside a word gets a warning at the balloon's @" with scenarios {
  with_tool(() => {
    (balloons, line, words) = each(
      ("@A: You m*therf*cker!", 2, 2),
      ("@A: Fine.\n@B: That is\n  **un**believable.", 3, 4),
      ("@A: What the #$*%&*!", 2, 2),
      ("@A: f*ck-sh*t", 2, 1),
      ("@SFX: 2*3*4", 2, 0),
      ("@A: *Oh sh*t, oh sh*t*", 2, 4),
    )
    write_file("s.txt", "PANEL\n{balloons}\n")
    expect run_command("s.txt {each("", "--out o", "--html --out o")}") == CommandResult {
      stdout: one_panel_plan(words),
      stderr: "s.txt:{line}: warning: this balloon has emphasis inside a word. "
        + "For a plain asterisk, write \\*\n",
    }
  })
}

// Looks at what HTML will show, and not at the asterisks that were typed.
fn changes_style_in_word(before: Span, after: Span) -> Bool {
  starts = after.is_bold > before.is_bold or after.is_italic > before.is_italic
  ends = after.is_bold < before.is_bold or after.is_italic < before.is_italic
  (starts and before.text.chars.last() is some('é' | '$')) or (ends and after.text.starts_with("é"))
}

test "every short balloon is warned of just when its style changes inside a word" {
  pieces = ["é", "$", " ", ",", "*", "**", `\*`]
  first = each(pieces)
  for rest in every_sequence(pieces, 5) {
    text = "PANEL\n@A: {first}{rest.join("")}"
    read = parser.parse(text) catch _ { continue }
    spans = read.panels[0].balloons[0].dialogue.spans
    is_in_word = any at in 1..spans.size { changes_style_in_word(spans[at - 1], spans[at]) }
    expect (text, find(read).map(it => it.line)) == (text, if is_in_word { [2] } else { [] })
  }
}

test "emphasis is warned of after any part of a word or a curse, and before a letter or a digit" {
  marks = each("*", "**", "***")
  for word in ["ж", "字", "7", "٣", "e\u{301}", "a\u{ad}", "का"] {
    expect warnings_for("@A: {word}{marks}oh{marks}").size == 1
    expect warnings_for("@A: {marks}oh{marks}{word}").size == 1
  }

  for symbol in "!?@#$%^&£€".chars {
    expect warnings_for("@A: {symbol}{marks}oh{marks}").size == 1
    expect warnings_for("@A: {marks}oh{marks}{symbol}") == []
  }

  for other in ["(", ")", "'", "’", `"`, "-", "--", "…", ".", "¿", `\*`, `\\`] {
    expect warnings_for("@A: so{other}{marks}oh{marks}{other}so") == []
  }
}

test "an accent or an invisible character doesn't hide the rest of a word from the warning" {
  attached = each("\u{301}", "ा", "\u{ad}", "\u{200c}")
  expect warnings_for("@A: **un**{attached}believable").size == 1
  expect warnings_for("@A: **un**{attached} believable") == []
}

// A balloon's second paragraph

test "a balloon's second paragraph stays description, and gets a warning" with scenarios {
  with_tool(() => {
    write_file("s.txt", "PANEL\n@A: One.\n\n  Two and three.\n")
    expect run_command("s.txt {each("", "--out o")}") == CommandResult {
      stdout: one_panel_plan(1),
      stderr: "s.txt:4: warning: this line is description, so it won't be lettered. "
        + "To continue the balloon, leave no blank line. If it's right, begin the line with \\\n",
    }
  })
}

test "a line with a time still gets the warning for a second paragraph" {
  expect warnings_for("  AT 9:00 PM") == [Remark { line: 5, message: second_paragraph }]
}

// All the kinds together

test "ordinary description, comments and escaped lines get none" {
  line = each(
    "A big splash.",
    "Two things: rain and mud.",
    "9:00",
    `\NOTE: rain`,
    "// JON: Hi.",
    "* * *",
  )
  expect warnings_for(line) == []
}

test "emphasis of whole words, escapes and plain description get no warning" with scenarios {
  with_tool(() => {
    input = """
      PANEL
      @A: **Mara**'s here (*now*), m\\*therf\\*cker.

        \\She leaves.
      @B: Bye.

      The door shuts.

      """
    expect run_command("-", input) == CommandResult { stdout: one_panel_plan(5) }
  })
}

test "a warning doesn't change the exit code" with scenarios {
  with_tool(() => {
    result = run_command("-", input: "PANEL\nMARA: Hello.")
    expect result.exit_code == 0
      and result.stderr.starts_with("-:2: warning: this looks like a balloon")
  })
}

test "silencing the warnings changes no page, document, conflict or exit code" with scenarios {
  with_tool(() => {
    // The _ is where a \ goes.
    input = "PANEL {each("", "reveal")}\n@A: un**believ**able\n\n  _Two.\n_JON: Hi.\n_REVEAL\nPANEL"
    (option, extension) = each(("", "txt"), ("--html", "html"))
    warned = run_command("- -o warned {option}", input.replace("_", ""))
    quiet = run_command("- -o quiet {option}", input.replace("_", `\`))

    expect warned.stderr.count(": warning: ") == 4 and quiet.stderr.count(": warning: ") == 1
    expect warned.stdout == quiet.stdout and warned.exit_code == quiet.exit_code
    expect warned.stderr.lines()[4..] == quiet.stderr.lines()[1..]
    for name in ["artist-script", "lettering-list"] {
      expect saved("warned/{name}.{extension}") == saved("quiet/{name}.{extension}")
    }
  })
}

type Role = gap | heading | cue | prose

// The _ stands for the line's number. `warning` is one that it gets wherever it is.
table Shape    | typed: Str          | role: Role | indent: Int | warning: Str? {
  blank        | "   "               | :gap       | 3           | none
  comment      | "    // _"          | :gap       | 4           | none
  heading      | "PANEL"             | :heading   | 0           | none
  cue          | "@A: _"             | :cue       | 0           | none
  indented_cue | "  @A: f*c*k s*_*t" | :cue       | 2           | "inside a word"
  flush        | "Rain _"            | :prose     | 0           | none
  indented     | "  Rain _"          | :prose     | 2           | none
  tabbed       | "\tRain _"          | :prose     | 8           | none
  escaped      | `    \Rain _`       | :prose     | 4           | none
  without_at   | "    JON: _"        | :prose     | 4           | "has no @"
}

// Looks back from a line, past the blank lines and comments, and then past a balloon's own lines.
fn is_left_out(shapes: [Shape], is_description: [Bool], at: Size) -> Bool {
  if not is_description[at] or shapes[at] is :escaped { return false }
  for above in reverse 0..at {
    if shapes[above].role is :cue { return shapes[at].indent > shapes[above].indent }
    if shapes[above].role is :heading or is_description[above] { return false }
  }

  false
}

test "every short script gets just the warnings that its lines call for, in line order" {
  first = each(Shape.cue, :indented_cue)
  second = each(Shape.all)
  for rest in every_sequence(Shape.all, 4) {
    shapes = [Shape.heading, first, second] + rest
    text = List.filled_by(7, at => shapes[at].typed.replace("_", "{at + 1}")).join("\n")
    read = parser.parse(text) catch _ { continue }
    description = read.panels.flat_map(panel => panel.description).join("\n")
    is_description = List.filled_by(7, at => description.contains("{at + 1}"))

    var expected = List<(Int, Str)>()
    for at, shape in shapes {
      if shape.warning is some(words) {
        expected.push((at + 1, words))
      } else if is_left_out(shapes, is_description, at) {
        expected.push((at + 1, "won't be lettered"))
      }
    }

    found = find(read)
    expect (text, found.map(remark => remark.line)) == (text, expected.map(((line, _)) => line))
    for at, remark in found { expect remark.message.contains(expected[at].1) }
  }
}
