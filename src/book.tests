import ./parser

const limits = Limits { space: 6, words: 4 }

// Returns each conflict with its page's number and its panel's line.
fn conflicts_in(text: Str, first_page: Positive = 1) -> List<(Int, Int, Conflict)> {
  var found = List<(Int, Int, Conflict)>()
  for page in paginate(parser.parse(text), limits, first_page).pages {
    for placed in page.panels {
      for conflict in placed.conflicts { found.push((page.number, placed.panel.line, conflict)) }
    }
  }

  found
}

test "a story can't open with a reveal or a spread, unless it starts on the left" {
  expect conflicts_in("PANEL reveal") == [(1, 1, :early_reveal)]
  expect conflicts_in("PANEL spread reveal") == [(1, 1, :early_reveal), (1, 1, :split_spread)]
  expect conflicts_in("PANEL spread reveal", first_page: 2) == []
}

test "two reveals need two panels' room between them" {
  expect conflicts_in("PANEL\nPANEL reveal\nPANEL reveal") == [(2, 3, :early_reveal)]
  expect conflicts_in("PANEL\nPANEL reveal\nPANEL\nPANEL reveal") == []
  expect conflicts_in("PANEL\nPANEL spread reveal\nPANEL reveal") == []
}

test "a spread is kept whole ahead of a reveal" {
  expect conflicts_in("PANEL\nPANEL reveal\nPANEL spread") == [(1, 2, :early_reveal)]
}

test "a panel with too many words is reported, and a spread may have twice as many" {
  expect conflicts_in("PANEL\n@A: 1 2 3 4") == []
  expect conflicts_in("PANEL\n@A: 1 2 3\n@CAPTION: 4 5") == [(1, 1, :too_many_words)]
  expect conflicts_in("PANEL\nPANEL spread\n@A: 1 2 3 4 5 6 7 8") == []
  expect conflicts_in("PANEL\nPANEL spread\n@A: 1 2 3 4 5 6 7 8 9") == [(2, 2, :too_many_words)]
}

test "description, names, notes and sound effects take no words from a page" {
  panel = "PANEL\n{"NOTE: rain ".repeat(99)}\n@OLD MAN (very far off): 1 2\n@SFX: KRAK KA BOOM\n"
  expect paginate(parser.parse(panel + panel), limits, 1).pages.size == 1
}
