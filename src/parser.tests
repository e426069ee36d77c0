import tasks
import server/scenarios { run_command, write_file }
import ./command { refused, saved, with_tool }
import ./drafts { Drafts }
import ./script { Kind, Scale }
import ./sequences { every_sequence }

const sample = """
  TITLE: The Keeper
  // A first draft.

  PANEL big
  A lighthouse.
  CLOSE ON: the lamp.
  @MARA (whisper, off): Is **anyone
    there**?
  @SFX: KRAK BOOM

  Rain falls.

  PANEL reveal
  """

fn mistakes_in(input: [u8]) -> List<(Int, Problem)> {
  _ = parse(input) catch e { return e.all.map(mistake => (mistake.line, mistake.problem)) }
  []
}

test "a script has a title, and panels with description and balloons" {
  read = parse(each(sample, "\u{feff}" + sample.replace("\n", "\r\n")))
  expect read.title == "The Keeper"
  expect read.panels == [
    Panel {
      line: 4,
      scale: :big,
      description: ["A lighthouse.", "CLOSE ON: the lamp.", "Rain falls."],
      balloons: [
        Balloon {
          line: 7,
          speaker: "MARA",
          kind: :whisper,
          notes: ["off"],
          dialogue: dialogue.parse("Is **anyone there**?"),
        },
        Balloon {
          line: 9,
          speaker: none,
          kind: :sfx,
          notes: [],
          dialogue: dialogue.parse("KRAK BOOM"),
        },
      ],
    },
    Panel { line: 13, is_reveal: true },
  ]
  expect read.panels[0].spoken_words() == 3
}

test "a balloon's text may start on the next line, and go on past a comment" {
  read = parse("PANEL\n  @MARA:\n\tOpen the\n// which?\n    \\PANEL.")
  expect read.panels.size == 1
    and read.panels[0].balloons[0].dialogue.with_markup == "Open the PANEL."
}

test "a balloon of any type may end its last line with a footnote mark" {
  read = parse("PANEL\n@A ({each(Kind.all).name}): Not since\n  Paris.*  \n// Issue 3?")
  expect read.panels[0].balloons[0].dialogue.with_markup == `Not since Paris.\*`
  expect mistakes_in("PANEL\n@A: Paris.{each("*\n  Remember?", "\n  *")}")
    == [(2, :bad_emphasis(:stray))]
}

test "only a caption may start with a footnote mark" {
  read = parse("PANEL\n@{each("CAPTION", "EDITOR (caption)")}:{each("", " ", "\n  ")}*See 3.")
  expect read.panels[0].balloons[0].dialogue.with_markup == `\*See 3.`
  expect mistakes_in("PANEL\n@CAPTION: See\n  *3.") == [(2, :bad_emphasis(:unclosed))]
  for kind in Kind.all.filter(kind => kind != :caption) {
    expect mistakes_in("PANEL\n@A ({kind.name}): *See 3.") == [(2, :bad_emphasis(:unclosed))]
  }
}

test "a tab in an indent reaches the next eighth column" {
  tab = each("\t", "   \t", "       \t")
  expect mistakes_in("PANEL\n{" ".repeat(7)}@A: one\n{tab}two")
    == if tab.size > 4 { [] } else { [(3, :unclear_tabs)] }
  expect mistakes_in("PANEL\n{" ".repeat(8)}@A: one\n{tab}two") == [(3, :unclear_continuation)]
  expect mistakes_in("PANEL\n{" ".repeat(15)}@A: one\n{tab}\ttwo") == [(3, :unclear_tabs)]
  expect mistakes_in("PANEL\n{" ".repeat(16)}@A: one\n{tab}\ttwo") == [(3, :unclear_continuation)]
}

// How far in an editor would show the text after this indent.
fn shown_at(indent: Str, tab_width: Int) -> Int {
  var shown = ""
  for c in indent.chars {
    shown.push(' ')
    while c == '\t' and shown.size % tab_width != 0 { shown.push(' ') }
  }

  shown.size
}

test "a line joins a balloon just when it's further in with tabs of both four and eight" {
  indents = every_sequence(["", " ", "   ", "\t"], 4).map(pieces => pieces.join(""))
  escape = each("", `\`)
  for above in indents {
    for below in indents {
      text = "PANEL\n{above}@A: one\n{below}{escape}two"
      if [4, 8].all(width => shown_at(below, width) > shown_at(above, width)) {
        expect parse(text).panels[0].balloons[0].dialogue.with_markup == "one two"
      } else {
        told =
          mistakes_in(text).map(((line, problem)) => (line, problem.message().contains("tabs")))
        expect (text, told) == (text, [(3, shown_at(below, 8) > shown_at(above, 8))])
      }
    }
  }
}

test "each line that depends on the width of tabs is a mistake, and its balloon isn't" {
  text = "PANEL\n    @A:\n\t*one\n// so\n\ttwo*"
  expect mistakes_in(text).map(((line, _)) => line) == [3, 5]
}

test "a line that only a wide tab puts under a balloon is refused" with scenarios {
  with_tool(() => {
    write_file("s.txt", "PANEL\n    @MARA: Run.\n\tShe runs off.\n")
    expect run_command("s.txt") == refused(
      "s.txt:3: error: whether this line continues the balloon depends on how wide tabs are. "
        + "Indent it further, or put a blank line above it if it's description\n"
    )
  })
}

test "every mistake is reported, with its line" {
  expect mistakes_in("Rain.\n@A: hi\nPANEL\n@A: *oh\nno\n@B:\nPANEL huge\n@A: the\n  PANEL.") == [
    (1, :outside_panel),
    (2, :outside_panel),
    (4, :bad_emphasis(:unclosed)),
    (5, :unclear_continuation),
    (6, :empty_balloon),
    (7, :bad_line(:unknown_mark("huge"))),
    (9, :heading_in_balloon),
  ]
  expect mistakes_in("TITLE: a\nTITLE: b\nPANEL") == [(2, :outside_panel)]
  expect mistakes_in("PANEL huge\nRain.") == [(1, :bad_line(:unknown_mark("huge")))]
  expect mistakes_in(each("", "TITLE: Nothing")) == [(1, :no_panels)]
}

test "each kind of mistake is explained at its line" with scenarios {
  with_tool(() => {
    input = """
      Rain.
      PANEL revael
      @A hello
      @A (shout, song): la
      a\u{7}
      @A: *oh
      @A: 5 * 3
      @A: f**k this s**t
      no
      @A: the
        PANEL.
      a\u{2028}b
      """
    expect run_command("-", input) == refused("""
      -:1: error: only one TITLE: line and // comments can come before the first PANEL
      -:2: error: "revael" isn't big, splash, spread or reveal. Description goes on the next line, after a \\ if it begins with "Panel"
      -:3: error: a balloon is written as @NAME: text, or @NAME (type): text
      -:4: error: a balloon can have only one type
      -:5: error: this line has a control character. Save the script as plain text
      -:6: error: this emphasis is never closed. For a plain asterisk, write \\*
      -:7: error: asterisks have to touch the words they stress. For a plain asterisk, write \\*
      -:8: error: emphasis that starts inside a word has to end in it. For a plain asterisk, write \\*
      -:9: error: indent this line to continue the balloon, or put a blank line above it if it's description
      -:11: error: put a blank line above this heading, or a \\ before it if it continues the balloon
      -:12: error: this line has a soft line break (U+2028 or U+2029). Type a plain Return there

      """)
    expect run_command("-", input: "")
      == refused("-:1: error: the script has no panels. Begin each with a line that says PANEL\n")
  })
}

test "a time isn't taken for the colon that a balloon lacks" with scenarios {
  with_tool(() => {
    write_file("s.txt", "PANEL\n@MARA Meet me at 3:00.\n")
    expect run_command("s.txt")
      == refused("s.txt:2: error: a balloon is written as @NAME: text, or @NAME (type): text\n")
  })
}

test "a balloon has just one pair of parentheses" with scenarios {
  with_tool(() => {
    input = "PANEL\n@MARA (O.S., CONT'D): Run.\n@MARA (O.S.) (CONT'D): Run.\n"
    expect run_command("-", input)
      == refused("-:3: error: a balloon is written as @NAME: text, or @NAME (type): text\n")
  })
}

test "a line that can't be read ends the balloon above it" {
  expect mistakes_in("PANEL\n@A: hi\nPANEL huge\nRain.") == [(3, :bad_line(:unknown_mark("huge")))]
}

test "mistakes are in the order of their lines, though a balloon's is found at its end" {
  expect mistakes_in("PANEL\n@A:\n  PANEL") == [(2, :empty_balloon), (3, :heading_in_balloon)]
}

test "a word processor's line break doesn't hide a panel in a balloon" {
  text = "PANEL\n@JON: Hi.\u{2028}PANEL reveal\u{2028}The killer is Tam."
  expect mistakes_in(text).map(((line, _)) => line) == [2]
}

test "two files that each begin with a byte order mark can be joined" {
  first = "\u{feff}PANEL\nRain.\n"
  expect parse(first + "\u{feff}// Tam did it.\nPANEL").panels[0].description == ["Rain."]
  expect parse(first + "\u{feff}PANEL reveal").panels.map(it => it.is_reveal) == [false, true]
}

table Invisible   | typed: Str {
  nothing         | ""
  byte_order_mark | "\u{feff}"
  zero_width      | "\u{200b}"
  word_joiner     | "\u{2060}"
  right_to_left   | "\u{200f}"
  soft_hyphen     | "\u{ad}"
}

test "invisible characters in a line's indent don't change what a drawn script means" (
  drawn: Drafts,
  marks: [Invisible; 7],
) with scenarios {
  with_tool(() => {
    plain = drafts.typed_out(drawn).0 + "// Secret.\n\n\\NOTE: rain\nJON: Hi.\nREVEAL\n"
    var marked = ""
    for at, line in plain.lines() {
      marked.add("{marks[at % 7].typed} {marks[at % 5].typed}{line}\n")
    }

    expect run_command("- -o marked", input: marked) == run_command("- -o plain", input: plain)
    expect saved("marked/artist-script.txt") == saved("plain/artist-script.txt")
  })
}

test "a whole script may be indented" {
  expect parse("  PANEL\n  @A: hi\n  PANEL").panels.size == 2
}

test "description that starts with an escape keeps its backslash" with scenarios {
  with_tool(() => {
    line = each(`\*sigh\*`, `\\server`)
    expect run_command("- -o out", input: "PANEL\n{line}").exit_code == 0
    expect saved("out/artist-script.txt").ends_with("\n  {line}\n")
  })
}

test "a title's label may be in any case, and needs a title" {
  expect parse("{each("TITLE", "Title", "title")}: Rain: Part 2\nPANEL").title == "Rain: Part 2"
  expect mistakes_in("TITLE:\nPANEL") == [(1, :outside_panel)]
}

test "a scene's line goes to the next panel, past blank lines and comments" {
  read = parse("TITLE: T\nPANEL\n@A: Go.\nSCENE 2: *The* roof\n\n// night\nPANEL big\nPANEL")
  expect read.panels.map(panel => panel.scene) == [none, "SCENE 2: *The* roof", none]
  expect read.panels.map(panel => panel.spoken_words()) == [1, 0, 0]
  expect parse("TITLE: T\nSCENE\nPANEL").panels == [Panel { line: 3, scene: "SCENE" }]
}

test "text between a scene's line and its first panel is a mistake at its own line" {
  start = each("TITLE: T", "// first", "PANEL")
  text = each("Rain.", "TITLE: T", `\SCENE`, "@A: Hi,\n  you.")
  expect mistakes_in("{start}\nSCENE 2\n{text}\nPANEL") == [(3, :before_scene_panel)]
}

test "a scene with no panel is a mistake at its line" {
  expect mistakes_in(each("SCENE", "SCENE 1\n\nSCENE 2\nPANEL")) == [(1, :empty_scene)]
  expect mistakes_in("PANEL\nSCENE\n// later") == [(2, :empty_scene)]
  expect mistakes_in("PANEL\nSCENE\n@A: Hi.") == [(2, :empty_scene), (3, :before_scene_panel)]
  expect mistakes_in("PANEL\nSCENE\n@A Hi.") == [(2, :empty_scene), (3, :bad_line(:bad_cue))]
}

test "a scene's mistakes are explained at their lines" with scenarios {
  with_tool(() => {
    write_file("s.txt", "PANEL\nSCENE 2: The roof\nIt is raining.\nPANEL\n")
    expect run_command("s.txt --pages 2") == refused(
      "s.txt:3: error: only blank lines and // comments can come between a SCENE line and its first PANEL\n"
    )
    expect run_command("-", input: "PANEL\nSCENE of the crime") == refused(
      "-:2: error: this scene has no panel. If the line is ordinary text, begin it with \\\n"
    )
  })
}

test "a scene whose first heading is mistyped has just that mistake" {
  expect mistakes_in("PANEL\nSCENE\nPANEL huge\nRain.") == [(3, :bad_line(:unknown_mark("huge")))]
}

test "a scene's line that's indented under a balloon is refused, unless it's escaped" {
  expect mistakes_in("PANEL\n@A: The\n  SCENE!\n{each("", "PANEL", "@B: What?")}")
    == [(3, :heading_in_balloon)]
  expect parse("PANEL\n@A: The\n  \\SCENE!").panels[0].balloons[0].dialogue.with_markup
    == "The SCENE!"
  expect parse("PANEL\n@A: Go.\n\n  SCENE\nPANEL").panels[1].scene == "SCENE"
}

type Entry = description | balloon(Kind) | wrapped_balloon(Kind)
data MixedPanel { scale: Scale, is_reveal: Bool, entries: List<Entry> }

test "each balloon stays with its panel, and only what's spoken is counted" (
  drawn: List<MixedPanel>,
) {
  if drawn.is_empty() { return }
  var text = ""
  for p, typed in drawn {
    text.add("PANEL {typed.scale.name} {if typed.is_reveal { "reveal" } else { "" }}\n")
    for e, entry in typed.entries {
      text.add(match entry {
        :description => "\nMARA: stands in the rain\n"
        :balloon(kind) => "@MARA ({kind.name}): p{p} e{e}\n"
        :wrapped_balloon(kind) => "@MARA ({kind.name}): p{p}\n  e{e}\n"
      })
    }
  }

  panels = parse(text).panels
  expect panels.size == drawn.size
  for p, typed in drawn {
    var expected = List<(Kind, Text)>()
    for e, entry in typed.entries {
      if entry is :balloon(kind) | :wrapped_balloon(kind) { expected.push((kind, "p{p} e{e}")) }
    }

    panel = panels[p]
    expect panel.scale == typed.scale and panel.is_reveal == typed.is_reveal
    expect panel.balloons.map(balloon => (balloon.kind, balloon.dialogue.with_markup)) == expected
    expect panel.description.size == typed.entries.size - expected.size
    expect panel.spoken_words() == 2 * expected.count(((kind, _)) => kind != :sfx)
  }
}

test "a damaged script is read or refused, and never hangs" (position: u16, new_byte: u8?) {
  var input = copy sample.bytes
  index = Int(position) % input.size
  if new_byte is some(byte) { input[index] = byte } else { input.truncate(index) }
  _ = tasks.isolated(
    limits: tasks.Limits { cpu: :total(1s), memory: 1 << 28 },
    () => mistakes_in(input).size,
  )
}
