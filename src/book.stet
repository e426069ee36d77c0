// The script in its pages, with the conflicts that the planner couldn't avoid.
import ./layout { Footprint, Limits, PageCount, Positive }
import ./planner
import ./preferences
import ./script { Panel, Script }

pub data Book { title: Text?, limits: Limits, pages: List<Page> }

// A spread is one Page, which takes two numbers.
pub data Page { number: Int, panels: List<Placed> }

pub data Placed { panel: Panel, conflicts: List<Conflict> }

pub type Conflict = early_reveal | split_spread | too_many_words | missed_count(Miss)

// The story takes `pages`, which is as near as it can come to what was asked for.
pub data Miss { pages: Int, asked: PageCount }

pub fn Page.is_spread(self) -> Bool { @panels.any(placed => placed.panel.scale is :spread) }

pub fn Page.pages_taken(self) -> Int { layout.pages_taken(@panels[0].panel.scale) }

pub fn Page.last_number(self) -> Int { @number + @pages_taken() - 1 }

// The line of the scene that this page opens.
pub fn Page.scene(self) -> Text? { @panels.first()?.panel.scene }

pub fn Page.spoken_words(self) -> Int { @panels.sum(placed => placed.panel.spoken_words()) }

// The conflicts of reveals and spreads.
pub fn Book.misplacements(self) -> Int {
  @pages.sum(
    page => page.panels.sum(
      placed => placed.conflicts.count(it => it is :early_reveal | :split_spread)
    )
  )
}

pub fn paginate(
  script: Script,
  limits: Limits,
  first_page: Positive,
  count: PageCount? = none,
) -> Book {
  // No panel is lost, repeated, moved or changed, so each still has its own balloons.
  claim result.pages.flat_map(page => panels_on(page)) == script.panels
  claim every page in result.pages {
    is_honest(page, limits) and keeps_limits(panels_on(page), limits)
  }

  claim result.limits == limits
  claim is_numbered(result.pages, first_page)
  claim every page in result.pages { is_one_scene(panels_on(page)) }

  // The breaks are the planner's, which no others can better.
  claim result.pages.map(page => page.panels.size)
    == page_breaks(script.panels.map(panel => layout.footprint(panel)), limits, first_page, count)
      .map(page => page.end - page.first)

  // So the writer is told of no more early reveals and split spreads than any other breaks have.
  // With a count, that's any others of the same length.
  spec outline = script.panels.map(panel => layout.footprint(panel))
  claim every other: List<layout.PlannedPage> {
    if layout.is_division(outline, other, limits, first_page)
        and (count is none or preferences.length(outline, other) == result.length()) {
      result.pages.sum(page => misplacements_marked(page)) <= layout.misplaced(outline, other)
    }
  }

  // The writer gets the pages that were asked for if any breaks allow it, and else the nearest
  // count.
  claim every other: List<layout.PlannedPage> {
    if layout.is_division(outline, other, limits, first_page) and count is some(asked) {
      preferences.is_as_near(result.length(), preferences.length(outline, other), asked)
    }
  }

  claim every page in result.pages { marks_its_miss(page, first_page, result.length(), count) }

  // A book of another length is never passed as clean, and is marked just once.
  claim if count is some(asked) and script.panels.size > 0 {
    result.pages.sum(page => misses_marked(page)) == (if result.length() == asked { 0 } else { 1 })
      and (result.length() == asked or not result.is_clear())
  }

  footprints = script.panels.map(panel => layout.footprint(panel))
  planned = page_breaks(footprints, limits, first_page, count)
  total = planned.sum(page => layout.pages_taken(footprints[page.first].scale))
  prove total == preferences.length(footprints, planned)
  var pages = List<Page>()
  for at, page in planned {
    invariant pages.flat_map(done => panels_on(done))
      == script.panels[..if at == 0 { 0 } else { planned[at - 1].end }]

    // Each finished page has its conflicts marked, and is within the limits.
    invariant every done in pages {
      is_honest(done, limits) and keeps_limits(panels_on(done), limits)
    }

    invariant pages.sum(done => misplacements_marked(done))
      == layout.misplaced(footprints, planned[..at])

    // The pages are numbered as the planner had them.
    invariant pages.size == at
    invariant every i in 0..at {
      pages[i].number == planned[i].number
        and pages[i].panels.size == planned[i].end - planned[i].first
        and number_after(pages[i])
          == planned[i].number + preferences.width(footprints, planned[i].first)
    }

    invariant every done in pages {
      is_one_scene(panels_on(done)) and marks_its_miss(done, first_page, total, count)
    }

    invariant pages.sum(done => number_after(done) - done.number)
      == preferences.length(footprints, planned[..at])
    invariant if at < planned.size {
      planned[at].number == first_page + preferences.length(footprints, planned[..at])
    }

    // A miss has been marked once the pages pass the count, or end short of it.
    invariant if count is some(asked) {
      is_told = asked < preferences.length(footprints, planned[..at])
        or (0 < at == planned.size and total < asked)
      pages.sum(done => misses_marked(done)) == if is_told { 1 } else { 0 }
    }

    prove layout.fits(footprints, page.first, page.end, limits)

    // The pages so far and the rest make up the total, so only the last page reaches it.
    prove planned[..at + 1] == planned[..at] + [page]
    prove total
      == preferences.length(footprints, planned[..at + 1])
        + preferences.length(footprints, planned[at + 1..])
    prove (preferences.length(footprints, planned[at + 1..]) == 0) == (at + 1 == planned.size)
    proof panels_keep_limits(script.panels, footprints, page.first, page.end, limits)
    proof misplacements_agree(script.panels, footprints, page, limits)
    var filled = fill_page(page.number, script.panels[page.first..page.end], limits)
    if count is some(asked) { filled.mark_miss(first_page, total, asked) }

    // These keep the proof's search short.
    prove panels_on(filled) == script.panels[page.first..page.end]
    prove is_honest(filled, limits) and marks_its_miss(filled, first_page, total, count)
    prove is_one_scene(panels_on(filled))
    prove number_after(filled) == page.number + preferences.width(footprints, page.first)
    prove misplacements_marked(filled)
      == layout.misplaced_on(footprints, page.first, page.end, page.number % 2 == 0)
    pages.push(filled)
  }

  prove planned[..planned.size] == planned
  proof miss_is_a_conflict(pages)
  Book { title: script.title, limits, pages }
}

fn page_breaks(
  panels: [Footprint],
  limits: Limits,
  first_page: Positive,
  count: PageCount?,
) -> List<layout.PlannedPage> {
  asked = count else return planner.plan(panels, limits, first_page)
  planner.plan_to_count(panels, limits, first_page, asked)
}

// Marks the first panel that's beyond the count, or the last of a story that falls short, if it's
// on this page. The story takes `total` pages.
fn Page.mark_miss(edit self, first_page: Int, total: Int, asked: PageCount) {
  proved require marks_its_miss(self, first_page, total, none)
  claim marks_its_miss(self, first_page, total, asked)
  claim misses_marked(self)
    == if is_past(self, first_page, asked) or falls_short(self, first_page, total, asked) {
      1
    } else {
      0
    }

  claim @number == old @number and panels_on(self) == panels_on(old self)
  claim misplacements_marked(self) == misplacements_marked(old self)
  claim every limits: Limits {
    if is_honest(old self, limits) { is_honest(self, limits) }
  }

  conflict = Conflict.missed_count(Miss { pages: total, asked })
  before = @number - first_page
  after = before + @pages_taken()
  if before <= asked < after {
    @panels[0].conflicts.push(conflict)
  } else if after == total and total < asked {
    @panels[@panels.size - 1].conflicts.push(conflict)
  }
}

pub spec fn Book.length(self) -> Int { @pages.sum(page => number_after(page) - page.number) }

pub spec fn Book.is_clear(self) -> Bool {
  every page in @pages {
    every placed in page.panels { placed.conflicts.size == 0 }
  }
}

spec fn panels_on(page: Page) -> [Panel] { page.panels.map(placed => placed.panel) }

spec fn misplacements_marked(page: Page) -> Int {
  page.panels.sum(
    placed => placed.conflicts.count(conflict => conflict is :early_reveal | :split_spread)
  )
}

spec fn misplacements_among(panels: [Panel], page_number: Int) -> Int {
  seen_early = if page_number % 2 == 0 and panels.size > 0 { panels[1..] } else { panels }
  seen_early.count(panel => panel.is_reveal) + seen_early.count(panel => panel.scale is :spread)
}

// A panel that's alone may pass the word limit, and `is_honest` says that it's then marked.
spec fn keeps_limits(panels: [Panel], limits: Limits) -> Bool {
  if panels.size <= 1 { return panels.size == 1 }
  panels.sum(panel => layout.space_taken(panel.scale, limits.space)) <= limits.space
    and panels.sum(panel => panel.spoken_words()) <= limits.words
    and every panel in panels { panel.scale is :normal | :big }
}

// A scene's first panel is the first on its page.
spec fn is_one_scene(panels: [Panel]) -> Bool {
  every at in 1..panels.size { panels[at].scene is none }
}

// No number is skipped or used twice, so an even page really is on the left.
spec fn is_numbered(pages: [Page], first_page: Int) -> Bool {
  every i in 0..pages.size {
    pages[i].number == if i == 0 { first_page } else { number_after(pages[i - 1]) }
  }
}

spec fn number_after(page: Page) -> Int {
  page.number
    + if page.panels.first() is some(opener) and opener.panel.scale is :spread { 2 } else { 1 }
}

// A panel is marked with a conflict exactly when it has one.
spec fn is_honest(page: Page, limits: Limits) -> Bool {
  every at, placed in page.panels {
    follows_turn = at == 0 and page.number % 2 == 0
    is_spread = placed.panel.scale is :spread
    allowed = if is_spread { 2 * limits.words } else { limits.words }
    placed.conflicts.has(:early_reveal) == (placed.panel.is_reveal and not follows_turn)
      and placed.conflicts.has(:split_spread) == (is_spread and not follows_turn)
      and placed.conflicts.has(:too_many_words) == (placed.panel.spoken_words() > allowed)
  }
}

// A panel is marked exactly when it's the first beyond the count, or the last of a story that falls
// short. The mark gives the story's true length.
spec fn marks_its_miss(page: Page, first_page: Int, total: Int, count: PageCount?) -> Bool {
  every at, placed in page.panels {
    is_missed = count is some(asked)
      and ((at == 0 and is_past(page, first_page, asked))
        or (at == page.panels.size - 1 and falls_short(page, first_page, total, asked)))
    misses_of(placed) == (if is_missed { 1 } else { 0 }) and every conflict in placed.conflicts {
      if conflict is :missed_count(miss) { miss.pages == total and count == miss.asked }
    }
  }
}

// The page has the first page number that's beyond the count.
spec fn is_past(page: Page, first_page: Int, asked: Int) -> Bool {
  page.number <= first_page + asked < number_after(page)
}

spec fn falls_short(page: Page, first_page: Int, total: Int, asked: Int) -> Bool {
  number_after(page) == first_page + total and total < asked
}

spec fn misses_marked(page: Page) -> Int { page.panels.sum(placed => misses_of(placed)) }

spec fn misses_of(placed: Placed) -> Int {
  placed.conflicts.count(conflict => conflict is :missed_count(_))
}

fn fill_page(number: Int, panels: [Panel], limits: Limits) -> Page {
  claim result.number == number and panels_on(result) == panels
  claim is_honest(result, limits)
  claim misplacements_marked(result) == misplacements_among(panels, number)
  claim every placed in result.panels {
    every conflict in placed.conflicts { conflict is not :missed_count(_) }
  }

  var placed = List<Placed>()
  for at, panel in panels {
    // This keeps the proof's search short.
    invariant placed.sum(
      done => done.conflicts.count(conflict => conflict is :early_reveal | :split_spread)
    ) == misplacements_among(panels[..at], number)

    follows_turn = at == 0 and layout.is_left_hand(number)
    prove misplacements_among(panels[..at + 1], number)
      == misplacements_among(panels[..at], number)
        + (if panel.is_reveal and not follows_turn { 1 } else { 0 })
        + (if panel.scale is :spread and not follows_turn { 1 } else { 0 })
    placed.push(Placed { panel, conflicts: conflicts_of(panel, follows_turn, limits) })
  }

  Page { number, panels: placed }
}

fn conflicts_of(panel: Panel, follows_turn: Bool, limits: Limits) -> List<Conflict> {
  claim result.count(conflict => conflict is :early_reveal | :split_spread)
    == (if panel.is_reveal and not follows_turn { 1 } else { 0 })
      + (if panel.scale is :spread and not follows_turn { 1 } else { 0 })

  var conflicts = List<Conflict>()
  if panel.is_reveal and not follows_turn { conflicts.push(:early_reveal) }
  if panel.scale is :spread and not follows_turn { conflicts.push(:split_spread) }
  if panel.spoken_words() > words_allowed(panel, limits) { conflicts.push(:too_many_words) }
  conflicts
}

// For a panel that has its page or its spread to itself.
pub fn words_allowed(panel: Panel, limits: Limits) -> Int {
  limits.words * layout.pages_taken(panel.scale)
}

// The limits that the planner kept for the footprints hold for the panels themselves.
proof fn panels_keep_limits(
  panels: [Panel],
  footprints: [Footprint],
  first: Int,
  end: Int,
  limits: Limits,
) {
  require footprints.size == panels.size, layout.fits(footprints, first, end, limits)
  require every i in 0..panels.size {
    footprints[i].scale == panels[i].scale and footprints[i].words == panels[i].spoken_words()
  }

  claim keeps_limits(panels[first..end], limits)

  sums_agree(panels[first..end], footprints[first..end], limits)
}

proof fn sums_agree(panels: [Panel], footprints: [Footprint], limits: Limits) {
  require footprints.size == panels.size
  require every i in 0..panels.size {
    footprints[i].scale == panels[i].scale and footprints[i].words == panels[i].spoken_words()
  }

  decreases panels.size

  spec space = panels.sum(panel => layout.space_taken(panel.scale, limits.space))
  claim space == footprints.sum(panel => layout.space_taken(panel.scale, limits.space))
  claim panels.sum(panel => panel.spoken_words()) == footprints.sum(panel => panel.words)
  claim space >= panels.size
  claim every panel in panels {
    space >= layout.space_taken(panel.scale, limits.space) + panels.size - 1
  }

  if panels.size > 0 { sums_agree(panels[1..], footprints[1..], limits) }
}

// What the planner counts as misplaced on a page is what the book marks there.
proof fn misplacements_agree(
  panels: [Panel],
  footprints: [Footprint],
  page: layout.PlannedPage,
  limits: Limits,
) {
  require footprints.size == panels.size, layout.fits(footprints, page.first, page.end, limits)
  require keeps_limits(panels[page.first..page.end], limits)
  require every i in 0..panels.size {
    footprints[i].scale == panels[i].scale and footprints[i].is_reveal == panels[i].is_reveal
  }

  claim misplacements_among(panels[page.first..page.end], page.number)
    == layout.misplaced_on(footprints, page.first, page.end, page.number % 2 == 0)

  spec rest = panels[page.first + 1..page.end]
  prove panels[page.first..page.end] == [panels[page.first]] + rest

  // Only the opener can be a spread, since a spread shares with nothing.
  prove rest.count(panel => panel.scale is :spread) == 0
  reveals_agree(rest, footprints[page.first + 1..page.end])
}

proof fn reveals_agree(panels: [Panel], footprints: [Footprint]) {
  require footprints.size == panels.size
  require every i in 0..panels.size { footprints[i].is_reveal == panels[i].is_reveal }
  decreases panels.size
  claim panels.count(panel => panel.is_reveal) == footprints.count(panel => panel.is_reveal)

  if panels.size > 0 { reveals_agree(panels[1..], footprints[1..]) }
}

proof fn miss_is_a_conflict(pages: [Page]) {
  claim if every page in pages {
    every placed in page.panels { placed.conflicts.size == 0 }
  } {
    pages.sum(page => misses_marked(page)) == 0
  }
}
