import server/scenarios { CommandResult, run_command, write_file }
import ./command { Asked, run_drafts, with_tool }
import ./drafts { Drafts }

fn is_clear(panels: [Footprint], limits: Limits, first_page: Positive) -> Bool {
  for page in planner.plan(panels, limits, first_page) {
    for at in page.first..page.end {
      needs_turn = panels[at].is_reveal or panels[at].scale is :spread
      if needs_turn and (at > page.first or page.number % 2 == 1) { return false }
    }
  }

  true
}

type TightSpace = Int where 1 <= it <= 7
type PanelWords = Size where it <= 11
data DrawnFootprint { scale: script.Scale, is_reveal: Bool, words: PanelWords, opens_scene: Bool }

test "following the advice clears every conflict, and none of it can be skipped" (
  story: List<DrawnFootprint>,
  space: TightSpace,
  first_page: Positive,
  goes_below_scene: Bool,
) {
  panels = story.map(it => Footprint {
    scale: it.scale,
    is_reveal: it.is_reveal,
    words: it.words,
    opens_scene: it.opens_scene,
  })

  limits = Limits { space, words: 10 }
  advised = gaps(panels, limits, first_page)

  // Skipping -1 follows all of the advice.
  for skipped in -1..advised.size {
    var mended = copy panels
    for index, at in reverse advised {
      if index != skipped {
        opens_scene = goes_below_scene and replace(edit mended[at].opens_scene, false)
        mended.insert(at, Footprint { scale: :normal, is_reveal: false, words: 0, opens_scene })
      }
    }

    expect is_clear(mended, limits, first_page) == (skipped == -1)
  }
}

test "two panels can't share a page to make room for a turn if the second opens a scene" {
  plain = Footprint { scale: :normal, is_reveal: false, words: 0 }
  opener = Footprint { ..plain, opens_scene: true }
  surprise = Footprint { ..plain, is_reveal: true }
  limits = Limits { space: 6, words: 10 }
  expect gaps([opener, plain, surprise], limits, 1) == []
  expect gaps([plain, opener, surprise], limits, 1) == [2]
}

const add_panel = "hint: add a panel just before this one, to make room for a page turn"
const in_vain = ", though that won't help at this page count"

test "the hints are for the story's own first page" with scenarios {
  with_tool(() => {
    expect run_command("- --first-page 2", input: "PANEL reveal").stderr == ""
    expect run_command("- --first-page 2", input: "PANEL\nPANEL reveal").stderr == """
      -:2: conflict: this reveal is panel 2 of page 2, so no page turn hides it
      -:2: hint: add a panel just before this one, to make room for a page turn

      """
  })
}

test "a count that costs a reveal gets a hint of the length without it" with scenarios {
  with_tool(() => {
    write_file("s.txt", "PANEL\n".repeat(7) + "PANEL reveal\n")
    expect run_command("s.txt --pages 2") == CommandResult {
      exit_code: 1,
      stdout: """
        Page  Side   Line  Words  Panels
           1  right     1      0  [ ] [ ] [ ] [ ]
           2  left      5      0  [ ] [ ] [ ] [reveal]!

        2 pages, 8 panels, 1 conflict

        """,
      stderr: """
        s.txt:8: conflict: this reveal is panel 4 of page 2, so no page turn hides it
        s.txt:1: hint: without --pages, the story takes 4 pages and has fewer conflicts

        """,
    }
  })
}

test "a hint says so if its panel won't help at this page count" with scenarios {
  with_tool(() => {
    write_file("s.txt", "PANEL\nPANEL splash\nPANEL reveal\n")
    expect run_command("s.txt --pages 3") == CommandResult {
      exit_code: 1,
      stdout: """
        Page  Side   Line  Words  Panels
           1  right     1      0  [ ]
           2  left      2      0  [splash]
           3  right     3      0  [reveal]!

        3 pages, 3 panels, 1 conflict

        """,
      stderr: """
        s.txt:3: conflict: this reveal opens page 3, a right-hand page, so no page turn hides it
        s.txt:3: {add_panel}{in_vain}

        """,
    }
  })
}

test "a hint whose panel helps at this page count says no more" with scenarios {
  with_tool(() => {
    write_file("s.txt", "PANEL\nPANEL reveal\nPANEL reveal\n")
    expect run_command("s.txt --pages 4") == CommandResult {
      exit_code: 1,
      stdout: """
        Page  Side   Line  Words  Panels
           1  right     1      0  [ ]
           2  left      2      0  [reveal]
           3  right     3      0  [reveal]!

        3 pages, 3 panels, 2 conflicts

        """,
      stderr: """
        s.txt:3: conflict: this reveal opens page 3, a right-hand page, so no page turn hides it
        s.txt:3: conflict: the story fills at most 3 pages, but --pages is 4
        s.txt:3: {add_panel}

        """,
    }
  })
}

test "the hint about the count comes before those to add a panel" with scenarios {
  with_tool(() => {
    result = run_command("- --pages 1", input: "PANEL reveal\nPANEL\nPANEL reveal\n")
    expect result.exit_code == 1
    expect result.stdout == """
      Page  Side   Line  Words  Panels
         1  right     1      0  [reveal]! [ ] [reveal]!

      1 page, 3 panels, 2 conflicts

      """
    expect result.stderr.contains(
      "takes 2 pages and has fewer conflicts\n-:1: {add_panel}{in_vain}\n"
    )
  })
}

// The script with a new panel directly above each line that has a hint to add one.
fn following_hints(drawn: Drafts, result: CommandResult) -> Text {
  var mended = ""
  for index, line in drafts.typed_out(drawn).0.lines() {
    if result.stderr.contains("-:{index + 1}: {add_panel}") { mended.add("PANEL\n") }
    mended.add("{line}\n")
  }

  mended
}

test "adding a panel at each hint clears a drawn script's reveals and spreads" (
  drawn: Drafts,
  options: Asked,
) with scenarios {
  with_tool(() => {
    asked = Asked { ..options, pages: none }  // The hints are for a run without a count.
    (before, _) = run_drafts(drawn, asked)
    after = run_command("- {asked.options()}", input: following_hints(drawn, before))
    expect after.stderr.lines().all(line => line.contains("spoken words by itself"))
    expect before.stderr.contains(": hint: ")
      == ["reveal", "spread"].any(mark => before.stderr.contains(": conflict: this {mark}"))
  })
}

fn misplacements_told(result: CommandResult) -> Int {
  result.stderr.count(": conflict: this reveal") + result.stderr.count(": conflict: this spread")
}

fn hints_told(result: CommandResult) -> List<Text> {
  result.stderr.lines().filter(line => line.contains(": hint: ")).map(line => "{line}")
}

test "at every count, a drawn script has the hints of its free plan, after any about that plan" (
  drawn: Drafts,
  asked: Asked,
) with scenarios {
  with_tool(() => {
    (free, pages) = run_drafts(drawn, Asked { ..asked, pages: none })
    length = drafts.length(pages).with_noun("page")
    for count in 1..=min(2 * drawn.size + 1, 16) {
      var counted = run_drafts(drawn, Asked { ..asked, pages: count }).0
      counted.stderr = counted.stderr.replace(in_vain, "")  // The next test is of that ending.
      var expected = List<Text>()
      if misplacements_told(free) < misplacements_told(counted) {
        expected.push(
          "-:{pages[0].panels[0].line}: hint: without --pages, the story takes {length} and has fewer conflicts"
        )
      }

      expect hints_told(counted) == expected + hints_told(free)
      if count == drafts.length(pages) { expect counted == free }
    }
  })
}

fn conflicts_counted(result: CommandResult) -> Int {
  words = result.stdout.words().list()
  words[words.size - 2].to_int() else panic("the plan ends with its count of conflicts")
}

test "at every count, following a drawn script's hints helps just when they don't say otherwise" (
  drawn: Drafts,
  options: Asked,
) with scenarios {
  with_tool(() => {
    for count in 1..=min(2 * drawn.size + 2, 16) {
      asked = Asked { ..options, pages: count }
      (before, _) = run_drafts(drawn, asked)
      after = run_command("- {asked.options()}", input: following_hints(drawn, before))
      helps = conflicts_counted(after) < conflicts_counted(before)
      for hint in hints_told(before).filter(hint => hint.contains(add_panel)) {
        expect hint.ends_with(if helps { add_panel } else { in_vain })
      }
    }
  })
}
