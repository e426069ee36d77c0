import server/scenarios { CommandResult, run_command, write_file }
import ./command { SmallSpace, panel_with_words, with_tool }
import ./script { Scale }
import ./sequences { every_sequence }

// Each word is a panel: n, b, s or d for normal, big, splash or double, and then ! for a reveal.
// A capital opens a scene.
// Returns each page as its number and its count of panels.
fn planned(
  story: Str,
  first_page: Positive = 1,
  words_each: Size = 0,
  space: layout.Space = 6,
  count: PageCount? = none,
) -> Text {
  panels = story.words().map(word => Footprint {
    scale: match word[0].lower_ascii() {
      'b' => :big
      's' => :splash
      'd' => :spread
      else => :normal
    },
    is_reveal: word.ends_with("!"),
    words: words_each,
    opens_scene: word[0] is 'A'..='Z',
  })

  limits = Limits { space, words: 100 }
  pages = if count is some(asked) {
    plan_to_count(panels, limits, first_page, asked)
  } else {
    plan(panels, limits, first_page)
  }

  pages.map(page => "{page.number}:{page.end - page.first}").join(" ")
}

test "panels are shared evenly among as few pages as will hold them" {
  expect planned("") == ""
  expect planned("n n n n n n") == "1:6"
  expect planned("n n n n n n n") == "1:4 2:3"
  expect planned("b b b n n n") == "1:2 2:4"
  expect planned("n s n") == "1:1 2:1 3:1"
}

test "fewer pages come before evenly shared room" with scenarios {
  with_tool(() => {
    // Eight pages would be more even.
    six = panel_with_words(1).repeat(6)
    input = (six + panel_with_words(3).repeat(2)).repeat(3) + six
    expect run_command("- --words 6", input) == CommandResult {
      stdout: """
        Page  Side   Line  Words  Panels
           1  right     1      6  [ ] [ ] [ ] [ ] [ ] [ ]
           2  left     13      6  [ ] [ ]
           3  right    17      6  [ ] [ ] [ ] [ ] [ ] [ ]
           4  left     29      6  [ ] [ ]
           5  right    33      6  [ ] [ ] [ ] [ ] [ ] [ ]
           6  left     45      6  [ ] [ ]
           7  right    49      6  [ ] [ ] [ ] [ ] [ ] [ ]

        7 pages, 30 panels, 0 conflicts

        """,
    }
  })
}

test "spare room is shared by its squares, and a tie goes to fuller pages first" with scenarios {
  with_tool(() => {
    // Pages of 2, 2, 4 and 2 panels have the same sum of squares, and a smaller sum of cubes.
    input = "PANEL\nPANEL big\n".repeat(2) + "PANEL\n".repeat(4) + "PANEL big\n".repeat(2)
    expect run_command("-", input) == CommandResult {
      stdout: """
        Page  Side   Line  Words  Panels
           1  right     1      0  [ ] [big] [ ]
           2  left      4      0  [big] [ ] [ ]
           3  right     7      0  [ ] [ ] [big]
           4  left     10      0  [big]

        4 pages, 10 panels, 0 conflicts

        """,
    }
  })
}

test "a big panel takes half of a large page too" {
  expect planned("b {"n ".repeat(5)}", space: 9) == "1:6"
  expect planned("b {"n ".repeat(6)}", space: 9) == "1:2 2:5"
  expect planned("b b n", space: 9) == "1:3"
  expect planned("b b b", space: 9) == "1:2 2:1"
  expect planned("b b n", space: 1000) == "1:1 2:2"
}

test "the word limit breaks a page only when it's passed" {
  expect planned("n n n n", words_each: 25) == "1:4"
  expect planned("n n n n", words_each: 26) == "1:2 2:2"
  expect planned("n n", words_each: 101) == "1:1 2:1"
}

test "a scene is stretched to put a reveal or a spread on the left" {
  expect planned("n n n! n") == "1:2 2:2"
  expect planned("n n n! n", first_page: 2) == "2:1 3:1 4:2"
  expect planned("n n n n n n n n n n!") == "1:3 2:3 3:3 4:1"
  expect planned("n d n n d! n") == "1:1 2:1 4:1 5:1 6:1 8:1"
}

test "a story that starts on the left may open with a reveal" with scenarios {
  with_tool(() => {
    input = "PANEL reveal\nPANEL big\nPANEL big\nPANEL\n"
    expect run_command("- --space 4 --first-page 2", input) == CommandResult {
      stdout: """
        Page  Side   Line  Words  Panels
           2  left      1      0  [reveal] [big]
           3  right     3      0  [big] [ ]

        2 pages, 4 panels, 0 conflicts

        """,
    }
  })
}

test "of two reveals that clash the later is misplaced, and doesn't spoil the next" {
  expect planned("n n! n! s n!") == "1:1 2:2 3:1 4:1"
}

test "a spread is split if that saves two reveals" {
  expect planned("n n n d s n! s n!") == "1:2 2:1 3:1 5:1 6:1 7:1 8:1"
}

test "a scene opens a page on either side, even if that spoils a reveal" {
  expect planned("N n N n N") == "1:2 2:2 3:1"
  expect planned("n n n n n n n N") == "1:4 2:3 3:1"
  expect planned("n N n!") == "1:1 2:2"
  expect planned("n n N n!") == "1:1 2:1 3:1 4:1"
}

test "a scene opens a page even if that causes a conflict, which gets a hint" with scenarios {
  with_tool(() => {
    write_file("s.txt", "PANEL\nSCENE 2\nPANEL\nPANEL reveal\n")
    expect run_command("s.txt") == CommandResult {
      exit_code: 1,
      stdout: """
        Page  Side   Line  Words  Panels
           1  right     1      0  [ ]
           2  left      3      0  [ ] [reveal]!  SCENE 2

        2 pages, 3 panels, 1 conflict

        """,
      stderr: """
        s.txt:4: conflict: this reveal is panel 2 of page 2, so no page turn hides it
        s.txt:4: hint: add a panel just before this one, to make room for a page turn

        """,
    }
  })
}

// The model tries every way to break the story into pages.
data Score { misplaced: Int, split_spreads: Int, earliness: Int, pages: Int, unevenness: Int }
Score is Ordered

fn model_score(pages: [List<Footprint>], limits: Limits, first_page: Int) -> Score? {
  var score = Score { misplaced: 0, split_spreads: 0, earliness: 0, pages: 0, unevenness: 0 }
  var to_go = pages.sum(page => page.size)
  for page in pages {
    is_odd = (first_page + score.pages) % 2 == 1
    var used = 0, room: Int = limits.space
    for at, panel in page {
      if panel.scale is :splash | :spread and page.size > 1 { return none }
      if panel.opens_scene and at > 0 { return none }
      before = score.misplaced
      if panel.is_reveal and (at > 0 or is_odd) { score.misplaced += 1 }
      if panel.scale is :spread and is_odd {
        score.misplaced += 1
        score.split_spreads += 1
      }

      score.earliness += (score.misplaced - before) * to_go
      to_go -= 1
      score.pages += if panel.scale is :spread { 2 } else if at == 0 { 1 } else { 0 }
      used += match panel.scale {
        :normal => 1
        :big => [1, 2, 2, 2, 2, 3, 3, 4, 4, 5, 5, 6][room - 1]
        :splash | :spread => room
      }
    }

    if used > room or (page.size > 1 and page.sum(panel => panel.words) > limits.words) {
      return none
    }

    score.unevenness += (room - used) * (room - used)
  }

  score
}

fn every_division(panels: [Footprint]) -> List<List<List<Footprint>>> {
  if panels.is_empty() { return [[]] }
  var all = List<List<List<Footprint>>>()
  for size in 1..=panels.size {
    for rest in every_division(panels[size..]) {
      var pages: List<List<Footprint>> = [copy panels[..size]]
      pages.extend(rest)
      all.push(pages)
    }
  }

  all
}

// Most panels are normal, so that there are many ways to divide them.
table Sketch   | scale: Scale | is_reveal: Bool | words: Size | opens_scene: Bool {
  silent       | :normal      | false           | 0           | false
  quiet        | :normal      | false           | 2           | false
  talking      | :normal      | false           | 5           | false
  speech       | :normal      | false           | 11          | false
  reveal_small | :normal      | true            | 3           | false
  big          | :big         | false           | 1           | false
  reveal_big   | :big         | true            | 0           | false
  splash       | :splash      | false           | 0           | false
  spread       | :spread      | false           | 4           | false
  reveal_wide  | :spread      | true            | 0           | false
  scene        | :normal      | false           | 1           | true
  scene_reveal | :big         | true            | 0           | true
}

fn Sketch.footprint(self) -> Footprint {
  Footprint { scale: @scale, is_reveal: @is_reveal, words: @words, opens_scene: @opens_scene }
}

type Story = List<Sketch> where it.size <= 9

data Scored { score: Score, sizes: List<Size> }

fn expect_best(panels: [Footprint], pages: [PlannedPage], rivals: [Scored]) {
  expect pages.flat_map(page => copy panels[page.first..page.end]) == panels
  best = rivals.map(it => it.score).min()

  // Of those that tie, it has the fuller pages first.
  ties = rivals.filter(it => it.score == best)
  expect ties.map(tie => tie.sizes).max() == pages.map(page => Size(page.end - page.first))
}

fn expect_best_division(story: [Sketch], space: SmallSpace, starts_left: Bool) {
  panels = story.map(it => it.footprint())
  limits = Limits { space, words: 10 }
  first_page: Positive = if starts_left { 2 } else { 1 }
  scored = every_division(panels).filter_map(other => {
    score = try model_score(other, limits, first_page)
    Scored { score, sizes: other.map(page => page.size) }
  })

  expect_best(panels, plan(panels, limits, first_page), scored)
  for count in 1..=panels.size + panels.count(panel => panel.scale is :spread) + 1 {
    miss = scored.map(it => (it.score.pages - count).abs()).min()
    nearest = scored.filter(it => (it.score.pages - count).abs() == miss)
    expect_best(panels, plan_to_count(panels, limits, first_page, count), nearest)
  }
}

test "no other division is better, at any count or with none" (
  story: Story,
  space: SmallSpace,
  starts_left: Bool,
) {
  expect_best_division(story, space, starts_left)
}

// Drawn stories seldom hit the clashes in which the order of the preferences decides.
test "no other division is better for any story of five of these panels" {
  sketches = [Sketch.talking, :reveal_small, :big, :spread, :scene]
  space = each(3, 9)
  starts_left = each(false, true)
  for story in every_sequence(sketches, 5) { expect_best_division(story, space, starts_left) }
}
