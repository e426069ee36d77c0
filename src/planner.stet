// Chooses where the pages break.
//
// All that the earlier pages can do to the later ones is decide whether they start on the left or
// on the right. So the planner works back from the last panel, and finds for each panel and each
// side the best page that starts there.
part page_count

import ./layout {
  Footprint, Limits, PageCount, PlannedPage, Positive, fits, follows, is_division, misplaced,
}
import ./preferences {
  Rating, added, is_as_near, is_no_worse, length, misplacements, rating, rating_on, width,
}

// What's wrong with a run of pages, with the most serious fault first.
data Cost {
  misplaced: Int = 0,      // reveals that don't open a left-hand page, and spreads that don't face
  split_spreads: Int = 0,  // which can't even be printed, so they're worse than early reveals
  // How far the misplaced panels are from the end. Of two that clash, the later one is blamed, so
  // that a panel added just before it goes between them.
  earliness: Int = 0,
  pages: Int = 0,
  unevenness: Int = 0,  // each page's unused space, squared, so that the spare room is shared out
}

fn Cost.plus(self, other: Cost) -> Cost {
  Cost {
    misplaced: @misplaced + other.misplaced,
    split_spreads: @split_spreads + other.split_spreads,
    earliness: @earliness + other.earliness,
    pages: @pages + other.pages,
    unevenness: @unevenness + other.unevenness,
  }
}

Cost is Ordered

// Where a page ends, and the cost of it and all the pages after it.
data Choice { end: Size, cost: Cost }
data Choices { left: Choice, right: Choice }

fn Choices.on(self, is_left: Bool) -> Choice {
  if is_left { @left } else { @right }
}

pub fn plan(panels: [Footprint], limits: Limits, first_page: Positive) -> List<PlannedPage> {
  claim is_division(panels, result, limits, first_page)
  claim every other: List<PlannedPage> {
    if is_division(panels, other, limits, first_page) {
      misplaced(panels, result) <= misplaced(panels, other)
    }
  }

  claim every other: List<PlannedPage> {
    if is_division(panels, other, limits, first_page) {
      is_no_worse(rating(panels, result, limits), rating(panels, other, limits))
    }
  }

  // The writer never gets a longer plan than the same conflicts need.
  claim every other: List<PlannedPage> {
    if is_division(panels, other, limits, first_page)
        and misplacements(panels, other) == misplacements(panels, result) {
      length(panels, result) <= length(panels, other)
    }
  }

  best = best_choices(panels, limits)
  spec least = to_come(best, 0, first_page % 2 == 0)
  prove every other: List<PlannedPage> {
    if is_division(panels, other, limits, first_page) {
      is_no_worse(least, rating(panels, other, limits))
    }
  } by {
    none_is_better(panels, limits, best, other, first_page)
  }

  var pages = List<PlannedPage>(), first: Size = 0, number: Int = first_page
  while first < panels.size {
    invariant if pages.size == 0 {
      first == 0 and number == first_page
    } else {
      pages[0].first == 0
        and pages[0].number == first_page
        and follows(panels, pages[pages.size - 1], PlannedPage { number, first, end: first })
    }

    invariant every page in pages { fits(panels, page.first, page.end, limits) }
    invariant every i in 1..pages.size { follows(panels, pages[i - 1], pages[i]) }
    invariant added(rating(panels, pages, limits), to_come(best, first, number % 2 == 0)) == least

    end = best[first].on(layout.is_left_hand(number)).end
    proof preferences.adds_up(panels, pages, PlannedPage { number, first, end }, limits)
    pages.push(PlannedPage { number, first, end })
    number += layout.pages_taken(panels[first].scale)
    first = end
  }

  pages
}

pub data Summary { pages: Int, misplaced: Int }

// What `plan` would come to.
pub fn summary(panels: [Footprint], limits: Limits, first_page: Positive) -> Summary {
  cost = best_choices(panels, limits)[0].on(layout.is_left_hand(first_page)).cost
  Summary { pages: cost.pages, misplaced: cost.misplaced }
}

// Has an entry for each panel, and one more for the end of the story, which costs nothing.
fn best_choices(panels: [Footprint], limits: Limits) -> List<Choices> {
  claim is_solved(panels, limits, result, 0)

  finished = Choice { end: panels.size, cost: Cost {} }
  var best = List.filled(panels.size + 1, Choices { left: finished, right: finished })
  for first in reverse 0..panels.size {
    invariant is_solved(panels, limits, best, first)

    last_end = furthest_end(panels, first, limits)
    is_spread = panels[first].scale is :spread
    left = best_page(panels, first, last_end, true, limits, end => best[end].on(is_spread).cost)
    right =
      best_page(panels, first, last_end, false, limits, end => best[end].on(not is_spread).cost)
    best[first] = Choices {
      left: left else panic("a page can always hold one panel"),
      right: right else panic("a page can always hold one panel"),
    }
  }

  best
}

// Returns the end of the fullest page that can start at `first`.
fn furthest_end(panels: [Footprint], first: Size, limits: Limits) -> Size {
  require first < panels.size
  claim first < result <= panels.size
  claim every end in first + 1..panels.size + 1 {
    fits(panels, first, end, limits) == (end <= result)
  }

  var space = 0, words = 0
  for at in first..panels.size {
    invariant space == panels[first..at].sum(panel => layout.space_taken(panel.scale, limits.space))
    invariant words == panels[first..at].sum(panel => panel.words)

    if at > first and panels[at].opens_scene { return at }
    space += layout.space_taken(panels[at].scale, limits.space)
    words += panels[at].words
    if space > limits.space or words > limits.words { return max(at, first + 1) }
  }

  panels.size
}

// `rest` gives the cost of the pages after one that stops at `end`, or none if it can't stop there.
fn best_page(
  panels: [Footprint],
  first: Size,
  last_end: Size,
  is_left: Bool,
  limits: Limits,
  rest: fn(Size) -> Cost?,
) -> Choice? {
  claim if result is some(choice) {
    first < choice.end <= last_end
      and rest(choice.end) is some(after)
      and rating_of(choice.cost) == followed_by(panels, limits, first, choice.end, is_left, after)
  }

  claim every end in first + 1..last_end + 1 {
    if rest(end) is some(after) {
      is_as_good(result, followed_by(panels, limits, first, end, is_left, after))
    }
  }

  var cost = opening_cost(panels[first], is_left, panels.size - first), chosen: Choice? = none
  var unused = cost.pages * limits.space
  for at in first..last_end {
    invariant rating_of(cost) == Rating {
      ..rating_on(panels, first, max(at, first + 1), is_left, limits),
      unevenness: cost.unevenness,
    }

    invariant unused == preferences.spare_room(panels, first, at, limits)
    invariant if chosen is some(choice) {
      first < choice.end <= at
        and rest(choice.end) is some(after)
        and rating_of(choice.cost) == followed_by(panels, limits, first, choice.end, is_left, after)
    }

    invariant every end in first + 1..at + 1 {
      if rest(end) is some(after) {
        is_as_good(chosen, followed_by(panels, limits, first, end, is_left, after))
      }
    }

    if at > first and panels[at].is_reveal {
      cost.misplaced += 1
      cost.earliness += panels.size - at
    }

    unused -= layout.space_taken(panels[at].scale, limits.space)
    cost.unevenness = unused * unused
    prove rating_of(cost) == rating_on(panels, first, at + 1, is_left, limits) by {
      if at > first {
        preferences.one_more_panel(panels, first, at, is_left, limits)
      }
    }

    total = cost.plus(rest(at + 1) else continue)

    // A tie goes to the fuller page, which leaves the roomier one for later in the scene.
    if chosen is some(rival) and rival.cost < total { continue }
    chosen = Choice { end: at + 1, cost: total }
  }

  chosen
}

fn opening_cost(opener: Footprint, is_left: Bool, panels_to_go: Int) -> Cost {
  split_spreads = if opener.scale is :spread and not is_left { 1 } else { 0 }
  early_reveals = if opener.is_reveal and not is_left { 1 } else { 0 }
  Cost {
    misplaced: split_spreads + early_reveals,
    split_spreads,
    earliness: (split_spreads + early_reveals) * panels_to_go,
    pages: layout.pages_taken(opener.scale),
  }
}

// The rest is the proof that no other division is better.

spec fn rating_of(cost: Cost) -> Rating {
  Rating {
    misplaced: cost.misplaced,
    split_spreads: cost.split_spreads,
    earliness: cost.earliness,
    pages: cost.pages,
    unevenness: cost.unevenness,
  }
}

// The rating of the page that holds the panels in first..end, with the pages after it.
spec fn followed_by(
  panels: [Footprint],
  limits: Limits,
  first: Int,
  end: Int,
  is_left: Bool,
  after: Cost,
) -> Rating {
  added(rating_on(panels, first, end, is_left, limits), rating_of(after))
}

spec fn is_as_good(choice: Choice?, other: Rating) -> Bool {
  choice is some(made) and is_no_worse(rating_of(made.cost), other)
}

// The rating that the table expects from panel `at` to the end.
spec fn to_come(best: [Choices], at: Int, is_left: Bool) -> Rating {
  rating_of(if 0 <= at < best.size { best[at].on(is_left).cost } else { Cost {} })
}

// The same from `first`, if its page stops at `end`.
spec fn by_way_of(
  panels: [Footprint],
  limits: Limits,
  best: [Choices],
  first: Int,
  end: Int,
  is_left: Bool,
) -> Rating {
  is_spread = 0 <= first < panels.size and panels[first].scale is :spread
  added(rating_on(panels, first, end, is_left, limits), to_come(best, end, is_left == is_spread))
}

spec fn is_best(
  panels: [Footprint],
  limits: Limits,
  best: [Choices],
  at: Int,
  is_left: Bool,
) -> Bool {
  if not (0 <= at < best.size) { return false }
  choice = best[at].on(is_left)
  fits(panels, at, choice.end, limits)
    and rating_of(choice.cost) == by_way_of(panels, limits, best, at, choice.end, is_left)
    and every end in at + 1..panels.size + 1 {
      if fits(panels, at, end, limits) {
        is_no_worse(rating_of(choice.cost), by_way_of(panels, limits, best, at, end, is_left))
      }
    }
}

spec fn is_solved(panels: [Footprint], limits: Limits, best: [Choices], from: Int) -> Bool {
  best.size == panels.size + 1
    and to_come(best, panels.size, true) == rating_of(Cost {})
    and to_come(best, panels.size, false) == rating_of(Cost {})
    and every at in from..panels.size {
      is_best(panels, limits, best, at, true) and is_best(panels, limits, best, at, false)
    }
}

proof fn none_is_better(
  panels: [Footprint],
  limits: Limits,
  best: [Choices],
  pages: [PlannedPage],
  first_page: Int,
) {
  require is_solved(panels, limits, best, 0)
  claim if is_division(panels, pages, limits, first_page) {
    is_no_worse(to_come(best, 0, first_page % 2 == 0), rating(panels, pages, limits))
  }

  if pages.size > 0 and is_division(panels, pages, limits, first_page) {
    no_ending_is_better(panels, limits, best, pages, first_page, 0)
  }
}

proof fn no_ending_is_better(
  panels: [Footprint],
  limits: Limits,
  best: [Choices],
  pages: [PlannedPage],
  first_page: Int,
  from: Int,
) {
  require is_solved(panels, limits, best, 0), is_division(panels, pages, limits, first_page)
  require 0 <= from < pages.size
  decreases pages.size - from
  claim is_no_worse(
    to_come(best, pages[from].first, pages[from].number % 2 == 0),
    rating(panels, pages[from..], limits),
  )

  preferences.adds_up(panels, pages[from + 1..], pages[from], limits)
  prove pages[from..] == [pages[from]] + pages[from + 1..]
  spec page = pages[from]
  prove is_best(panels, limits, best, page.first, page.number % 2 == 0)
  prove is_no_worse(
    to_come(best, page.first, page.number % 2 == 0),
    by_way_of(panels, limits, best, page.first, page.end, page.number % 2 == 0),
  )

  if from + 1 < pages.size {
    no_ending_is_better(panels, limits, best, pages, first_page, from + 1)
  }
}
