// The command line: where the script comes from, and the options.
import server/scenarios { CommandResult, run_command, write_file }
import ./command { panel_with_words, refused, story, story_plan, with_tool }

test "the plan is printed for a file or for standard input" with scenarios {
  with_tool(() => {
    expect run_command("story") == CommandResult { stdout: story_plan }
    expect run_command("-", input: story) == CommandResult { stdout: story_plan }
  })
}

test "a script that can't be read exits with 2" with scenarios {
  with_tool(() => {
    expect run_command("nothing") == refused("pageturn: nothing: no such file or folder\n")
    expect run_command("-", input: "PANEL big splash\n@A:") == refused(
      "-:1: error: a panel can be only one of big, splash and spread\n"
        + "-:2: error: this balloon has no text\n"
    )

    latin_1: List<u8> = ['P', '\n', 0xe9]
    write_file("old", latin_1)
    expect run_command("old") == refused(
      "old:2: error: this line isn't UTF-8. Save the script as plain text in that encoding\n"
    )
  })
}

test "each option changes the plan" with scenarios {
  with_tool(() => {
    five = "PANEL\n@A: one two\n".repeat(5)
    expect run_command("-", input: five).stdout.ends_with("1 page, 5 panels, 0 conflicts\n")
    expect run_command("- --space 2", input: five).stdout
      .ends_with("3 pages, 5 panels, 0 conflicts\n")
    expect run_command("- --words 3", input: five).stdout
      .ends_with("5 pages, 5 panels, 0 conflicts\n")
    expect run_command("- --first-page 8", input: five).stdout.contains("   8  left ")
  })
}

fn totals_for(input: Str, options: Str = "") -> Text {
  run_command("- {options}", input).stdout.lines().last() else panic("a plan was printed")
}

test "by default a page holds 6 panels and 150 words" with scenarios {
  with_tool(() => {
    expect totals_for("PANEL\n".repeat(6)) == "1 page, 6 panels, 0 conflicts"
    expect totals_for("PANEL\n".repeat(7)) == "2 pages, 7 panels, 0 conflicts"
    expect totals_for(panel_with_words(149) + panel_with_words(1))
      == "1 page, 2 panels, 0 conflicts"
    expect totals_for(panel_with_words(150) + panel_with_words(1))
      == "2 pages, 2 panels, 0 conflicts"
  })
}

test "an option that's out of range exits with 2" with scenarios {
  with_tool(() => {
    for option in [
      "--space 0",
      "--space 1001",
      "--words 0",
      "--words x",
      "--words 1000000001",
      "--pages 0",
      "--pages 1001",
      "--first-page 0",
      "--first-page 1000000001",
    ] {
      result = run_command("story {option}")
      expect result.exit_code == 2 and result.stdout == ""
    }
  })
}

test "each option is accepted at its largest" with scenarios {
  with_tool(() => {
    largest = "--space 1000 --words 1000000000 --first-page 1000000000"
    expect totals_for("PANEL reveal\nPANEL", largest) == "1 page, 2 panels, 0 conflicts"
  })
}

test "--help gives --pages" with scenarios {
  with_tool(() => { expect run_command("--help").stdout.contains("--pages N") })
}
