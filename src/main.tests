// These tests run the real main on a simulated machine.
import server/scenarios { CommandResult, run_command, write_file }
import ./command {
  Asked, panel_with_words, refused, run_drafts, saved, story, story_plan, with_tool,
}
import ./drafts { Drafts }

test "the plan is printed for a file or for standard input" with scenarios {
  with_tool(() => {
    expect run_command("story") == CommandResult { stdout: story_plan }
    expect run_command("-", input: story) == CommandResult { stdout: story_plan }
  })
}

test "each option changes the plan" with scenarios {
  with_tool(() => {
    five = "PANEL\n@A: one two\n".repeat(5)
    expect run_command("-", input: five).stdout.ends_with("1 page, 5 panels, 0 conflicts\n")
    expect run_command("- --space 2", input: five).stdout
      .ends_with("3 pages, 5 panels, 0 conflicts\n")
    expect run_command("- --words 3", input: five).stdout
      .ends_with("5 pages, 5 panels, 0 conflicts\n")
    expect run_command("- --first-page 8", input: five).stdout.contains("   8  left ")
  })
}

fn totals_for(input: Str, options: Str = "") -> Text {
  run_command("- {options}", input).stdout.lines().last() else panic("a plan was printed")
}

test "by default a page holds 6 panels and 150 words" with scenarios {
  with_tool(() => {
    expect totals_for("PANEL\n".repeat(6)) == "1 page, 6 panels, 0 conflicts"
    expect totals_for("PANEL\n".repeat(7)) == "2 pages, 7 panels, 0 conflicts"
    expect totals_for(panel_with_words(149) + panel_with_words(1))
      == "1 page, 2 panels, 0 conflicts"
    expect totals_for(panel_with_words(150) + panel_with_words(1))
      == "2 pages, 2 panels, 0 conflicts"
  })
}

test "fewer pages come before evenly shared room" with scenarios {
  with_tool(() => {
    // Eight pages would be more even.
    six = panel_with_words(1).repeat(6)
    input = (six + panel_with_words(3).repeat(2)).repeat(3) + six
    expect run_command("- --words 6", input) == CommandResult {
      stdout: """
        Page  Side   Line  Words  Panels
           1  right     1      6  [ ] [ ] [ ] [ ] [ ] [ ]
           2  left     13      6  [ ] [ ]
           3  right    17      6  [ ] [ ] [ ] [ ] [ ] [ ]
           4  left     29      6  [ ] [ ]
           5  right    33      6  [ ] [ ] [ ] [ ] [ ] [ ]
           6  left     45      6  [ ] [ ]
           7  right    49      6  [ ] [ ] [ ] [ ] [ ] [ ]

        7 pages, 30 panels, 0 conflicts

        """,
    }
  })
}

test "spare room is shared by its squares, and a tie goes to fuller pages first" with scenarios {
  with_tool(() => {
    // Pages of 2, 2, 4 and 2 panels have the same sum of squares, and a smaller sum of cubes.
    input = "PANEL\nPANEL big\n".repeat(2) + "PANEL\n".repeat(4) + "PANEL big\n".repeat(2)
    expect run_command("-", input) == CommandResult {
      stdout: """
        Page  Side   Line  Words  Panels
           1  right     1      0  [ ] [big] [ ]
           2  left      4      0  [big] [ ] [ ]
           3  right     7      0  [ ] [ ] [big]
           4  left     10      0  [big]

        4 pages, 10 panels, 0 conflicts

        """,
    }
  })
}

test "a spread with too many words is told the limit of both its pages" with scenarios {
  with_tool(() => {
    expect run_command("- --words 2", input: "PANEL\nPANEL spread\n@A: a b c d e").stderr
      == "-:2: conflict: this panel has 5 spoken words by itself, and the limit is 4\n"
  })
}

test "conflicts are reported with their lines, and exit with 1" with scenarios {
  with_tool(() => {
    result = run_command(
      "- --words 1",
      input: "PANEL spread reveal\nPANEL\n@A: a b\nPANEL reveal\nPANEL reveal",
    )
    expect result.exit_code == 1
    expect result.stdout == """
      Page  Side   Line  Words  Panels
       1-2  split     1      0  [spread reveal]!
         3  right     2      2  [ ]!
         4  left      4      0  [reveal] [reveal]!

      4 pages, 4 panels, 4 conflicts

      """
    expect result.stderr == """
      -:1: conflict: this reveal opens page 1, a right-hand page, so no page turn hides it
      -:1: conflict: this spread is on pages 1 and 2, which don't face each other
      -:2: conflict: this panel has 2 spoken words by itself, and the limit is 1
      -:5: conflict: this reveal is panel 2 of page 4, so no page turn hides it
      -:1: hint: add a panel just before this one, to make room for a page turn
      -:4: hint: add a panel just before this one, to make room for a page turn
      -:5: hint: add a panel just before this one, to make room for a page turn

      """
  })
}

test "a scene opens a page even if that causes a conflict, which gets a hint" with scenarios {
  with_tool(() => {
    write_file("s.txt", "PANEL\nSCENE 2\nPANEL\nPANEL reveal\n")
    expect run_command("s.txt") == CommandResult {
      exit_code: 1,
      stdout: """
        Page  Side   Line  Words  Panels
           1  right     1      0  [ ]
           2  left      3      0  [ ] [reveal]!  SCENE 2

        2 pages, 3 panels, 1 conflict

        """,
      stderr: """
        s.txt:4: conflict: this reveal is panel 2 of page 2, so no page turn hides it
        s.txt:4: hint: add a panel just before this one, to make room for a page turn

        """,
    }
  })
}

test "a scene's line is shown as typed, in the plan and the artist's script" with scenarios {
  with_tool(() => {
    line = "SCENE  2:\t*Roof*\u{200f} <x>"
    expect run_command("- -o out", input: " {line} \nPANEL").stdout.lines()[1]
      == "   1  right     2      0  [ ]  {line}"
    expect saved("out/artist-script.txt").ends_with("=\n\n{line}\n\nPanel 1\n")
    expect not saved("out/lettering-list.txt").contains("SCENE")
  })
}

test "--help gives --pages" with scenarios {
  with_tool(() => { expect run_command("--help").stdout.contains("--pages N") })
}

test "a script that can't be read exits with 2" with scenarios {
  with_tool(() => {
    expect run_command("nothing") == refused("pageturn: nothing: no such file or folder\n")
    expect run_command("-", input: "PANEL big splash\n@A:") == refused(
      "-:1: error: a panel can be only one of big, splash and spread\n"
        + "-:2: error: this balloon has no text\n"
    )

    latin_1: List<u8> = ['P', '\n', 0xe9]
    write_file("old", latin_1)
    expect run_command("old") == refused(
      "old:2: error: this line isn't UTF-8. Save the script as plain text in that encoding\n"
    )
  })
}

test "an option that's out of range exits with 2" with scenarios {
  with_tool(() => {
    for option in [
      "--space 0",
      "--space 1001",
      "--words 0",
      "--words x",
      "--words 1000000001",
      "--pages 0",
      "--pages 1001",
      "--first-page 0",
      "--first-page 1000000001",
    ] {
      result = run_command("story {option}")
      expect result.exit_code == 2 and result.stdout == ""
    }
  })
}

test "each option is accepted at its largest" with scenarios {
  with_tool(() => {
    largest = "--space 1000 --words 1000000000 --first-page 1000000000"
    expect totals_for("PANEL reveal\nPANEL", largest) == "1 page, 2 panels, 0 conflicts"
  })
}

test "warnings, conflicts and hints are all told, however many there are" with scenarios {
  with_tool(() => {
    told = run_command("- --words 1", input: "PANEL reveal\nJON: Hi.\n@A: a b\n".repeat(200)).stderr
    expect told.count(": warning: ") == 200 and told.count("spoken words by itself") == 200
    expect told.count(": conflict: this reveal") == 100 and told.count(": hint: ") == 200
  })
}

test "a drawn script's plan keeps the limits that were asked for, and each conflict is told" (
  drawn: Drafts,
  asked: Asked,
) with scenarios {
  with_tool(() => {
    (result, pages) = run_drafts(drawn, asked)
    var rows: List<Text> = ["Page Side Line Words Panels"], told = List<Text>()
    for page in pages {
      expect page.panels.size == 1 or page.can_be_shared(asked.space, asked.words)

      var row = "{page.numbers()} {page.side()} {page.panels[0].line} {page.words()}"
      for at, panel in page.panels {
        conflicts = page.conflicts(at, asked.words)
        row.add(
          " [{panel.marks()}]{if conflicts.is_empty() { "" } else { "!" }}".replace("[]", "[ ]")
        )
        for conflict in conflicts { told.push("-:{panel.line}: conflict: {conflict}") }
      }

      if page.panels[0].scene is some(line) { row.add(" {line}") }
      rows.push(row)
    }

    page_count = drafts.length(pages)
    rows.push("")
    rows.push(
      "{page_count.with_noun("page")}, {drawn.size.with_noun("panel")}, {told.size.with_noun("conflict")}"
    )
    expect result.stdout.lines().map(row => row.words().list().join(" ")) == rows
    expect result.stderr.lines().filter(line => not line.contains(": hint: ")).map(line => "{line}")
      == told
    expect result.exit_code == if told.is_empty() { 0 } else { 1 }
  })
}
