// Why `paginate`'s claims follow from the planner's, and from those about a single page.
part of book

// What `make_page` makes of a planned page.
spec fn is_made_from(
  page: Page,
  planned: PlannedPage,
  panels: [Panel],
  limits: Limits,
  first_page: Int,
  total: Int,
  count: PageCount?,
) -> Bool {
  is_missed = count is some(asked)
    and (is_past(page, first_page, asked) or falls_short(page, first_page, total, asked))
  planned.first <= planned.end <= panels.size
    and page.number == planned.number
    and panels_on(page) == panels[planned.first..planned.end]
    and is_honest(page, limits)
    and misplacements_marked(page) == misplacements_among(panels_on(page), page.number)
    and marks_its_miss(page, first_page, total, count)
    and if count is not none {
      misses_marked(page) == if is_missed { 1 } else { 0 }
    }
}

// What's known once each page has been made.
spec fn is_paginated(
  panels: [Panel],
  footprints: [Footprint],
  plan: [PlannedPage],
  pages: [Page],
  limits: Limits,
  first_page: Int,
  total: Int,
  count: PageCount?,
) -> Bool {
  footprints.size == panels.size
    and (every i in 0..panels.size { is_footprint_of(footprints[i], panels[i]) })
    and layout.is_division(footprints, plan, limits, first_page)
    and total == preferences.length(footprints, plan)
    and pages.size == plan.size
    and every i in 0..plan.size {
      is_made_from(pages[i], plan[i], panels, limits, first_page, total, count)
    }
}

spec fn is_footprint_of(footprint: Footprint, panel: Panel) -> Bool {
  footprint.scale == panel.scale
    and footprint.is_reveal == panel.is_reveal
    and footprint.words == panel.spoken_words()
    and footprint.opens_scene == (panel.scene is not none)
}

proof fn pages_follow_plan(
  panels: [Panel],
  footprints: [Footprint],
  plan: [PlannedPage],
  pages: [Page],
  limits: Limits,
  first_page: Int,
  total: Int,
  count: PageCount?,
) {
  require is_paginated(panels, footprints, plan, pages, limits, first_page, total, count)
  claim pages.flat_map(page => panels_on(page)) == panels
  claim every i in 0..plan.size { agrees_with_plan(pages[i], plan[i], footprints, limits) }
  claim pages.sum(page => misplacements_marked(page)) == layout.misplaced(footprints, plan)
  claim pages.sum(page => number_after(page) - page.number) == total
  claim if count is some(asked) and panels.size > 0 {
    pages.sum(page => misses_marked(page)) == (if total == asked { 0 } else { 1 })
      and (total == asked or any page in pages {
        any placed in page.panels { placed.conflicts.size > 0 }
      })
  }

  prove every i in 0..plan.size { agrees_with_plan(pages[i], plan[i], footprints, limits) } by {
    page_agrees(panels, footprints, plan, pages, limits, first_page, total, count, i)
  }

  first_pages_add_up(panels, footprints, plan, pages, limits, first_page, total, count, plan.size)
  miss_is_a_conflict(pages)
}

// The page keeps the rules, and has the size, the width and the misplacements that were planned.
spec fn agrees_with_plan(
  page: Page,
  planned: PlannedPage,
  footprints: [Footprint],
  limits: Limits,
) -> Bool {
  keeps_rules(page, limits)
    and page.number == planned.number
    and page.panels.size == planned.end - planned.first
    and number_after(page) == planned.number + preferences.width(footprints, planned.first)
    and misplacements_marked(page)
      == layout.misplaced_on(footprints, planned.first, planned.end, planned.number % 2 == 0)
}

proof fn page_agrees(
  panels: [Panel],
  footprints: [Footprint],
  plan: [PlannedPage],
  pages: [Page],
  limits: Limits,
  first_page: Int,
  total: Int,
  count: PageCount?,
  at: Int,
) {
  require is_paginated(panels, footprints, plan, pages, limits, first_page, total, count),
    0 <= at < plan.size
  claim agrees_with_plan(pages[at], plan[at], footprints, limits)

  spec planned = plan[at]
  prove is_made_from(pages[at], planned, panels, limits, first_page, total, count)
  prove layout.fits(footprints, planned.first, planned.end, limits)
  panels_keep_limits(panels, footprints, planned.first, planned.end, limits)
  misplacements_agree(panels, footprints, planned, limits)
}

// The sums over the first `done` pages, by induction.
proof fn first_pages_add_up(
  panels: [Panel],
  footprints: [Footprint],
  plan: [PlannedPage],
  pages: [Page],
  limits: Limits,
  first_page: Int,
  total: Int,
  count: PageCount?,
  done: Int,
) {
  require is_paginated(panels, footprints, plan, pages, limits, first_page, total, count),
    0 <= done <= plan.size
  decreases done

  spec length = preferences.length(footprints, plan[..done])
  claim pages[..done].flat_map(page => panels_on(page))
    == panels[..if done == 0 { 0 } else { plan[done - 1].end }]
  claim pages[..done].sum(page => misplacements_marked(page))
    == layout.misplaced(footprints, plan[..done])
  claim pages[..done].sum(page => number_after(page) - page.number) == length
  claim if done < plan.size { plan[done].number == first_page + length }

  // A miss has been marked once the pages pass the count, or end short of it.
  claim if count is some(asked) {
    is_told = asked < length or (0 < done == plan.size and total < asked)
    pages[..done].sum(page => misses_marked(page)) == if is_told { 1 } else { 0 }
  }

  if done > 0 {
    spec at = done - 1
    first_pages_add_up(panels, footprints, plan, pages, limits, first_page, total, count, at)
    page_agrees(panels, footprints, plan, pages, limits, first_page, total, count, at)
    prove is_made_from(pages[at], plan[at], panels, limits, first_page, total, count)

    // The pages so far and the rest make up the total, so only the last page reaches it.
    prove total == length + preferences.length(footprints, plan[done..])
    prove (preferences.length(footprints, plan[done..]) == 0) == (done == plan.size)
  }
}

// The limits that the planner kept for the footprints hold for the panels themselves.
proof fn panels_keep_limits(
  panels: [Panel],
  footprints: [Footprint],
  first: Int,
  end: Int,
  limits: Limits,
) {
  require footprints.size == panels.size, layout.fits(footprints, first, end, limits)
  require every i in 0..panels.size {
    footprints[i].scale == panels[i].scale and footprints[i].words == panels[i].spoken_words()
  }

  claim keeps_limits(panels[first..end], limits)

  sums_agree(panels[first..end], footprints[first..end], limits)
}

proof fn sums_agree(panels: [Panel], footprints: [Footprint], limits: Limits) {
  require footprints.size == panels.size
  require every i in 0..panels.size {
    footprints[i].scale == panels[i].scale and footprints[i].words == panels[i].spoken_words()
  }

  decreases panels.size

  spec space = panels.sum(panel => layout.space_taken(panel.scale, limits.space))
  claim space == footprints.sum(panel => layout.space_taken(panel.scale, limits.space))
  claim panels.sum(panel => panel.spoken_words()) == footprints.sum(panel => panel.words)
  claim space >= panels.size
  claim every panel in panels {
    space >= layout.space_taken(panel.scale, limits.space) + panels.size - 1
  }

  if panels.size > 0 { sums_agree(panels[1..], footprints[1..], limits) }
}

// What the planner counts as misplaced on a page is what the book marks there.
proof fn misplacements_agree(
  panels: [Panel],
  footprints: [Footprint],
  page: PlannedPage,
  limits: Limits,
) {
  require footprints.size == panels.size, layout.fits(footprints, page.first, page.end, limits)
  require keeps_limits(panels[page.first..page.end], limits)
  require every i in 0..panels.size {
    footprints[i].scale == panels[i].scale and footprints[i].is_reveal == panels[i].is_reveal
  }

  claim misplacements_among(panels[page.first..page.end], page.number)
    == layout.misplaced_on(footprints, page.first, page.end, page.number % 2 == 0)

  spec rest = panels[page.first + 1..page.end]
  prove panels[page.first..page.end] == [panels[page.first]] + rest

  // Only the opener can be a spread, since a spread shares with nothing.
  prove rest.count(panel => panel.scale is :spread) == 0
  reveals_agree(rest, footprints[page.first + 1..page.end])
}

proof fn reveals_agree(panels: [Panel], footprints: [Footprint]) {
  require footprints.size == panels.size
  require every i in 0..panels.size { footprints[i].is_reveal == panels[i].is_reveal }
  decreases panels.size
  claim panels.count(panel => panel.is_reveal) == footprints.count(panel => panel.is_reveal)

  if panels.size > 0 { reveals_agree(panels[1..], footprints[1..]) }
}

proof fn miss_is_a_conflict(pages: [Page]) {
  claim if every page in pages {
    every placed in page.panels { placed.conflicts.size == 0 }
  } {
    pages.sum(page => misses_marked(page)) == 0
  }
}
