// The script in its pages, with the conflicts that the planner couldn't avoid.
part proofs/book

import ./layout { Footprint, Limits, PageCount, PlannedPage, Positive }
import ./planner
import ./preferences
import ./script { Panel, Script }

pub data Book { title: Text?, limits: Limits, pages: List<Page> }

// A spread is one Page, which takes two numbers.
pub data Page { number: Int, panels: List<Placed> }

pub data Placed { panel: Panel, conflicts: List<Conflict> }

pub type Conflict = early_reveal | split_spread | too_many_words | missed_count(Miss)

// The story takes `pages`, which is as near as it can come to what was asked for.
pub data Miss { pages: Int, asked: PageCount }

pub fn Page.is_spread(self) -> Bool { @panels.any(placed => placed.panel.scale is :spread) }

pub fn Page.pages_taken(self) -> Int { layout.pages_taken(@panels[0].panel.scale) }

pub fn Page.last_number(self) -> Int { @number + @pages_taken() - 1 }

// The line of the scene that this page opens.
pub fn Page.scene(self) -> Text? { @panels.first()?.panel.scene }

pub fn Page.spoken_words(self) -> Int { @panels.sum(placed => placed.panel.spoken_words()) }

// The conflicts of reveals and spreads.
pub fn Book.misplacements(self) -> Int {
  @pages.sum(
    page => page.panels.sum(
      placed => placed.conflicts.count(it => it is :early_reveal | :split_spread)
    )
  )
}

pub fn paginate(
  script: Script,
  limits: Limits,
  first_page: Positive,
  count: PageCount? = none,
) -> Book {
  spec outline = script.panels.map(panel => layout.footprint(panel))

  // No panel is lost, repeated, moved or changed, so each still has its own balloons.
  claim result.pages.flat_map(page => panels_on(page)) == script.panels
  claim result.limits == limits and is_numbered(result.pages, first_page)
  claim every page in result.pages { keeps_rules(page, limits) }

  // The breaks are the planner's, which no others can better.
  claim has_breaks_of(result, page_breaks(outline, limits, first_page, count))
  claim has_fewest_misplacements(result, outline, limits, first_page, count)
  claim has_nearest_length(result, outline, limits, first_page, count)

  // A book of another length is never passed as clean.
  claim every page in result.pages { marks_its_miss(page, first_page, result.length(), count) }
  claim if count is some(asked) and script.panels.size > 0 { marks_miss_once(result, asked) }

  footprints = script.panels.map(panel => layout.footprint(panel))
  plan = page_breaks(footprints, limits, first_page, count)
  total = plan.sum(planned => layout.pages_taken(footprints[planned.first].scale))
  pages = plan.map(planned => make_page(planned, script.panels, limits, first_page, total, count))

  proof pages_follow_plan(script.panels, footprints, plan, pages, limits, first_page, total, count)
  Book { title: script.title, limits, pages }
}

fn page_breaks(
  panels: [Footprint],
  limits: Limits,
  first_page: Positive,
  count: PageCount?,
) -> List<PlannedPage> {
  asked = count else return planner.plan(panels, limits, first_page)
  planner.plan_to_count(panels, limits, first_page, asked)
}

// Puts its panels on a planned page, and marks their conflicts. The story takes `total` pages.
fn make_page(
  planned: PlannedPage,
  panels: [Panel],
  limits: Limits,
  first_page: Int,
  total: Int,
  count: PageCount?,
) -> Page {
  claim is_made_from(result, planned, panels, limits, first_page, total, count)

  var page = fill_page(planned.number, panels[planned.first..planned.end], limits)
  if count is some(asked) { page.mark_miss(first_page, total, asked) }
  page
}

fn fill_page(number: Int, panels: [Panel], limits: Limits) -> Page {
  claim result.number == number and panels_on(result) == panels
  claim is_honest(result, limits)
  claim misplacements_marked(result) == misplacements_among(panels, number)
  claim every placed in result.panels {
    every conflict in placed.conflicts { conflict is not :missed_count(_) }
  }

  var placed = List<Placed>()
  for at, panel in panels {
    // This keeps the proof's search short.
    invariant placed.sum(
      done => done.conflicts.count(conflict => conflict is :early_reveal | :split_spread)
    ) == misplacements_among(panels[..at], number)

    follows_turn = at == 0 and layout.is_left_hand(number)
    prove misplacements_among(panels[..at + 1], number)
      == misplacements_among(panels[..at], number)
        + (if panel.is_reveal and not follows_turn { 1 } else { 0 })
        + (if panel.scale is :spread and not follows_turn { 1 } else { 0 })
    placed.push(Placed { panel, conflicts: conflicts_of(panel, follows_turn, limits) })
  }

  Page { number, panels: placed }
}

fn conflicts_of(panel: Panel, follows_turn: Bool, limits: Limits) -> List<Conflict> {
  claim result.count(conflict => conflict is :early_reveal | :split_spread)
    == (if panel.is_reveal and not follows_turn { 1 } else { 0 })
      + (if panel.scale is :spread and not follows_turn { 1 } else { 0 })

  var conflicts = List<Conflict>()
  if panel.is_reveal and not follows_turn { conflicts.push(:early_reveal) }
  if panel.scale is :spread and not follows_turn { conflicts.push(:split_spread) }
  if panel.spoken_words() > words_allowed(panel, limits) { conflicts.push(:too_many_words) }
  conflicts
}

// For a panel that has its page or its spread to itself.
pub fn words_allowed(panel: Panel, limits: Limits) -> Int {
  limits.words * layout.pages_taken(panel.scale)
}

// Marks the first panel that's beyond the count, or the last of a story that falls short, if it's
// on this page. The story takes `total` pages.
fn Page.mark_miss(edit self, first_page: Int, total: Int, asked: PageCount) {
  proved require marks_its_miss(self, first_page, total, none)
  claim marks_its_miss(self, first_page, total, asked)
  claim misses_marked(self)
    == if is_past(self, first_page, asked) or falls_short(self, first_page, total, asked) {
      1
    } else {
      0
    }

  claim @number == old @number and panels_on(self) == panels_on(old self)
  claim misplacements_marked(self) == misplacements_marked(old self)
  claim every limits: Limits {
    if is_honest(old self, limits) { is_honest(self, limits) }
  }

  conflict = Conflict.missed_count(Miss { pages: total, asked })
  before = @number - first_page
  after = before + @pages_taken()
  if before <= asked < after {
    @panels[0].conflicts.push(conflict)
  } else if after == total and total < asked {
    @panels[@panels.size - 1].conflicts.push(conflict)
  }
}

// The rest are the terms that the claims use. Their lemmas are in proofs/book.stet.

pub spec fn Book.length(self) -> Int { @pages.sum(page => number_after(page) - page.number) }

pub spec fn Book.is_clear(self) -> Bool {
  every page in @pages {
    every placed in page.panels { placed.conflicts.size == 0 }
  }
}

spec fn keeps_rules(page: Page, limits: Limits) -> Bool {
  is_honest(page, limits)
    and keeps_limits(panels_on(page), limits)
    and is_one_scene(panels_on(page))
}

spec fn has_breaks_of(book: Book, plan: [PlannedPage]) -> Bool {
  book.pages.map(page => page.panels.size) == plan.map(page => page.end - page.first)
}

// The writer is told of no more early reveals and split spreads than any other breaks have. With a
// count, that's any others of the same length.
spec fn has_fewest_misplacements(
  book: Book,
  outline: [Footprint],
  limits: Limits,
  first_page: Int,
  count: PageCount?,
) -> Bool {
  every other: List<PlannedPage> {
    if layout.is_division(outline, other, limits, first_page)
        and (count is none or preferences.length(outline, other) == book.length()) {
      book.pages.sum(page => misplacements_marked(page)) <= layout.misplaced(outline, other)
    }
  }
}

// The writer gets the pages that were asked for if any breaks allow it, and else the nearest count.
spec fn has_nearest_length(
  book: Book,
  outline: [Footprint],
  limits: Limits,
  first_page: Int,
  count: PageCount?,
) -> Bool {
  every other: List<PlannedPage> {
    if layout.is_division(outline, other, limits, first_page) and count is some(asked) {
      preferences.is_as_near(book.length(), preferences.length(outline, other), asked)
    }
  }
}

// A book of another length has a conflict, and is marked just once.
spec fn marks_miss_once(book: Book, asked: Int) -> Bool {
  book.pages.sum(page => misses_marked(page)) == (if book.length() == asked { 0 } else { 1 })
    and (book.length() == asked or not book.is_clear())
}

spec fn panels_on(page: Page) -> [Panel] { page.panels.map(placed => placed.panel) }

spec fn misplacements_marked(page: Page) -> Int {
  page.panels.sum(
    placed => placed.conflicts.count(conflict => conflict is :early_reveal | :split_spread)
  )
}

spec fn misplacements_among(panels: [Panel], page_number: Int) -> Int {
  seen_early = if page_number % 2 == 0 and panels.size > 0 { panels[1..] } else { panels }
  seen_early.count(panel => panel.is_reveal) + seen_early.count(panel => panel.scale is :spread)
}

// A panel that's alone may pass the word limit, and `is_honest` says that it's then marked.
spec fn keeps_limits(panels: [Panel], limits: Limits) -> Bool {
  if panels.size <= 1 { return panels.size == 1 }
  panels.sum(panel => layout.space_taken(panel.scale, limits.space)) <= limits.space
    and panels.sum(panel => panel.spoken_words()) <= limits.words
    and every panel in panels { panel.scale is :normal | :big }
}

// A scene's first panel is the first on its page.
spec fn is_one_scene(panels: [Panel]) -> Bool {
  every at in 1..panels.size { panels[at].scene is none }
}

// No number is skipped or used twice, so an even page really is on the left.
spec fn is_numbered(pages: [Page], first_page: Int) -> Bool {
  every i in 0..pages.size {
    pages[i].number == if i == 0 { first_page } else { number_after(pages[i - 1]) }
  }
}

spec fn number_after(page: Page) -> Int {
  page.number
    + if page.panels.first() is some(opener) and opener.panel.scale is :spread { 2 } else { 1 }
}

// A panel is marked with a conflict exactly when it has one.
spec fn is_honest(page: Page, limits: Limits) -> Bool {
  every at, placed in page.panels {
    follows_turn = at == 0 and page.number % 2 == 0
    is_spread = placed.panel.scale is :spread
    allowed = if is_spread { 2 * limits.words } else { limits.words }
    placed.conflicts.has(:early_reveal) == (placed.panel.is_reveal and not follows_turn)
      and placed.conflicts.has(:split_spread) == (is_spread and not follows_turn)
      and placed.conflicts.has(:too_many_words) == (placed.panel.spoken_words() > allowed)
  }
}

// A panel is marked exactly when it's the first beyond the count, or the last of a story that falls
// short. The mark gives the story's true length.
spec fn marks_its_miss(page: Page, first_page: Int, total: Int, count: PageCount?) -> Bool {
  every at, placed in page.panels {
    is_missed = count is some(asked)
      and ((at == 0 and is_past(page, first_page, asked))
        or (at == page.panels.size - 1 and falls_short(page, first_page, total, asked)))
    misses_of(placed) == (if is_missed { 1 } else { 0 }) and every conflict in placed.conflicts {
      if conflict is :missed_count(miss) { miss.pages == total and count == miss.asked }
    }
  }
}

// The page has the first page number that's beyond the count.
spec fn is_past(page: Page, first_page: Int, asked: Int) -> Bool {
  page.number <= first_page + asked < number_after(page)
}

spec fn falls_short(page: Page, first_page: Int, total: Int, asked: Int) -> Bool {
  number_after(page) == first_page + total and total < asked
}

spec fn misses_marked(page: Page) -> Int { page.panels.sum(placed => misses_of(placed)) }

spec fn misses_of(placed: Placed) -> Int {
  placed.conflicts.count(conflict => conflict is :missed_count(_))
}
