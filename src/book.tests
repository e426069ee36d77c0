import server/scenarios { run_command }
import ./command { with_tool }
import ./parser

const limits = Limits { space: 6, words: 4 }

// Returns each conflict with its page's number and its panel's line.
fn conflicts_in(text: Str, first_page: Positive = 1) -> List<(Int, Int, Conflict)> {
  var found = List<(Int, Int, Conflict)>()
  for page in paginate(parser.parse(text), limits, first_page).pages {
    for placed in page.panels {
      for conflict in placed.conflicts { found.push((page.number, placed.panel.line, conflict)) }
    }
  }

  found
}

test "a story can't open with a reveal or a spread, unless it starts on the left" {
  expect conflicts_in("PANEL reveal") == [(1, 1, :early_reveal)]
  expect conflicts_in("PANEL spread reveal") == [(1, 1, :early_reveal), (1, 1, :split_spread)]
  expect conflicts_in("PANEL spread reveal", first_page: 2) == []
}

test "two reveals need two panels' room between them" {
  expect conflicts_in("PANEL\nPANEL reveal\nPANEL reveal") == [(2, 3, :early_reveal)]
  expect conflicts_in("PANEL\nPANEL reveal\nPANEL\nPANEL reveal") == []
  expect conflicts_in("PANEL\nPANEL spread reveal\nPANEL reveal") == []
}

test "a spread is kept whole ahead of a reveal" {
  expect conflicts_in("PANEL\nPANEL reveal\nPANEL spread") == [(1, 2, :early_reveal)]
}

test "a panel with too many words is reported, and a spread may have twice as many" {
  expect conflicts_in("PANEL\n@A: 1 2 3 4") == []
  expect conflicts_in("PANEL\n@A: 1 2 3\n@CAPTION: 4 5") == [(1, 1, :too_many_words)]
  expect conflicts_in("PANEL\nPANEL spread\n@A: 1 2 3 4 5 6 7 8") == []
  expect conflicts_in("PANEL\nPANEL spread\n@A: 1 2 3 4 5 6 7 8 9") == [(2, 2, :too_many_words)]
}

test "a spread with too many words is told the limit of both its pages" with scenarios {
  with_tool(() => {
    expect run_command("- --words 2", input: "PANEL\nPANEL spread\n@A: a b c d e").stderr
      == "-:2: conflict: this panel has 5 spoken words by itself, and the limit is 4\n"
  })
}

test "a split spread counts as two pages, and may have too many words as well" with scenarios {
  with_tool(() => {
    result = run_command("- --words 2", input: "PANEL spread\n@A: a b c d e\n@SFX: KRAK\n")
    expect result.exit_code == 1
    expect result.stdout == """
      Page  Side   Line  Words  Panels
       1-2  split     1      5  [spread]!

      2 pages, 1 panel, 2 conflicts

      """
    expect result.stderr.contains(
      "-:1: conflict: this panel has 5 spoken words by itself, and the limit is 4\n"
    )
  })
}

test "description, names, notes and sound effects take no words from a page" {
  panel = "PANEL\n{"NOTE: rain ".repeat(99)}\n@OLD MAN (very far off): 1 2\n@SFX: KRAK KA BOOM\n"
  expect paginate(parser.parse(panel + panel), limits, 1).pages.size == 1
}

test "conflicts are reported with their lines, and exit with 1" with scenarios {
  with_tool(() => {
    result = run_command(
      "- --words 1",
      input: "PANEL spread reveal\nPANEL\n@A: a b\nPANEL reveal\nPANEL reveal",
    )
    expect result.exit_code == 1
    expect result.stdout == """
      Page  Side   Line  Words  Panels
       1-2  split     1      0  [spread reveal]!
         3  right     2      2  [ ]!
         4  left      4      0  [reveal] [reveal]!

      4 pages, 4 panels, 4 conflicts

      """
    expect result.stderr == """
      -:1: conflict: this reveal opens page 1, a right-hand page, so no page turn hides it
      -:1: conflict: this spread is on pages 1 and 2, which don't face each other
      -:2: conflict: this panel has 2 spoken words by itself, and the limit is 1
      -:5: conflict: this reveal is panel 2 of page 4, so no page turn hides it
      -:1: hint: add a panel just before this one, to make room for a page turn
      -:4: hint: add a panel just before this one, to make room for a page turn
      -:5: hint: add a panel just before this one, to make room for a page turn

      """
  })
}
