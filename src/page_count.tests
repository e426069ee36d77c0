// A story that has to take a given number of pages. planner.tests has the helpers, and a model that
// tries every division at every count.
import server/scenarios { CommandResult, run_command, write_file }
import ./command { SmallSpace, document_paths, saved, with_tool }

test "a count is met by sharing the panels evenly, and a spread counts as two" {
  expect planned("n n n n n n n n", count: 3) == "1:3 2:3 3:2"
  expect planned("n n n n n n n n", first_page: 8, count: 3) == "8:3 9:3 10:2"
  expect planned("n d n n", count: 5) == "1:1 2:1 4:1 5:1"
}

test "a count comes before the fewest conflicts" {
  expect planned("n n n n n n n n!", count: 2) == "1:4 2:4"
  expect planned("n n d", count: 4) == "1:1 2:1 3:1"
}

test "a count that can't be met gives the nearest length" {
  expect planned("", count: 1) == ""
  expect planned("n n n n n n n N", count: 2) == "1:4 2:3 3:1"
  expect planned("n d n", count: 1000) == "1:1 2:1 4:1"
}

test "--pages stretches a story to that many" with scenarios {
  with_tool(() => {
    write_file("s.txt", "PANEL\n".repeat(8))
    expect run_command("s.txt --pages 3") == CommandResult {
      stdout: """
        Page  Side   Line  Words  Panels
           1  right     1      0  [ ] [ ] [ ]
           2  left      4      0  [ ] [ ] [ ]
           3  right     7      0  [ ] [ ]

        3 pages, 8 panels, 0 conflicts

        """,
    }
  })
}

test "--pages counts from the first page, and keeps scenes and spreads" with scenarios {
  with_tool(() => {
    write_file(
      "s.txt",
      "PANEL\n".repeat(4)
        + "SCENE: At sea\nPANEL spread reveal\nPANEL\nPANEL\nSCENE\n"
        + "PANEL\n".repeat(3),
    )
    expect run_command("s.txt --pages 8 --first-page 3") == CommandResult {
      stdout: """
        Page  Side    Line  Words  Panels
           3  right      1      0  [ ] [ ]
           4  left       3      0  [ ]
           5  right      4      0  [ ]
         6-7  facing     6      0  [spread reveal]  SCENE: At sea
           8  left       7      0  [ ] [ ]
           9  right     10      0  [ ] [ ]  SCENE
          10  left      12      0  [ ]

        8 pages, 10 panels, 0 conflicts

        """,
    }
  })
}

test "a story that's too long is marked at the first panel that's partly beyond the count"
    with scenarios {
  with_tool(() => {
    write_file("s.txt", "PANEL\n".repeat(7) + "SCENE 2\nPANEL\nPANEL\nPANEL spread\nPANEL\n")
    expect run_command("s.txt --pages 4") == CommandResult {
      exit_code: 1,
      stdout: """
        Page  Side    Line  Words  Panels
           1  right      1      0  [ ] [ ] [ ] [ ]
           2  left       5      0  [ ] [ ] [ ]
           3  right      9      0  [ ] [ ]  SCENE 2
         4-5  facing    11      0  [spread]!
           6  left      12      0  [ ]

        6 pages, 11 panels, 1 conflict

        """,
      stderr: "s.txt:11: conflict: the story needs at least 6 pages, but --pages is 4\n",
    }
  })
}

test "a story that's too short is marked at its last panel" with scenarios {
  with_tool(() => {
    write_file("s.txt", "PANEL\nPANEL spread\nPANEL\n")
    expect run_command("s.txt --pages 6") == CommandResult {
      exit_code: 1,
      stdout: """
        Page  Side    Line  Words  Panels
           1  right      1      0  [ ]
         2-3  facing     2      0  [spread]
           4  left       3      0  [ ]!

        4 pages, 3 panels, 1 conflict

        """,
      stderr: "s.txt:3: conflict: the story fills at most 4 pages, but --pages is 6\n",
    }
  })
}

test "a missed count comes after its panel's other conflicts, in both documents too"
    with scenarios {
  with_tool(() => {
    result = run_command("- --pages 1000 --words 1 -o out", input: "PANEL reveal\n@A: a b")
    missed = "the story fills at most 1 page, but --pages is 1000"
    expect result.exit_code == 1 and result.stdout.ends_with("1 page, 1 panel, 3 conflicts\n")
    expect result.stderr.lines()[2] == "-:1: conflict: {missed}"
    for path in document_paths {
      expect saved(path).contains("the limit is 1\n  !! CONFLICT: {missed}\n")
    }
  })
}

// Works forward, and keeps the best division of each length for each start of the story.
fn best_of_each_length(panels: [Footprint], limits: Limits, first_page: Int) -> Map<Int, Scored> {
  var best = List.filled(panels.size + 1, Map<Int, Scored>())
  best[0][0] = Scored {
    score: model_score([], limits, first_page) else panic("it fits"),
    sizes: [],
  }

  for end in 1..=panels.size {
    var found = Map<Int, Scored>()
    for first in 0..end {
      for length, start in best[first] {
        last = model_score([copy panels[first..end]], limits, first_page + length) else break
        score = Score {
          misplaced: start.score.misplaced + last.misplaced,
          split_spreads: start.score.split_spreads + last.split_spreads,
          earliness: start.score.earliness + last.earliness + last.misplaced * (panels.size - end),
          pages: length + last.pages,
          unevenness: start.score.unevenness + last.unevenness,
        }

        sizes = start.sizes + [Size(end - first)]
        if found.get(score.pages) is some(rival)
            and (rival.score < score or (rival.score == score and rival.sizes > sizes)) {
          continue
        }

        found[score.pages] = Scored { score, sizes }
      }
    }

    best[end] = found
  }

  best[panels.size]
}

// Long enough for pages of many panels, where the planner doesn't try every end.
test "at every count, a long story's plan is the one that trying every end finds" (
  pattern: Story,
  space: SmallSpace,
  starts_left: Bool,
) {
  gap = List.filled(3, Sketch.silent)
  panels = (gap + pattern.flat_map(it => [it] + gap)).map(it => it.footprint())
  limits = Limits { space, words: 10 }
  first_page: Positive = if starts_left { 2 } else { 1 }
  for count, expected in best_of_each_length(panels, limits, first_page) {
    pages = plan_to_count(panels, limits, first_page, count)
    expect pages.map(page => Size(page.end - page.first)) == expected.sizes
  }
}
