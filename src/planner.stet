// Chooses where the pages break.
//
// All that the earlier pages can do to the later ones is decide whether they start on the left or
// on the right. So the planner works back from the last panel, and finds for each panel and each
// side the best page that starts there.
import ./layout { Footprint, Limits, Page, Positive, fits, follows, is_division }

// What's wrong with a run of pages, with the most serious fault first.
data Cost {
  misplaced: Int = 0,      // reveals that don't open a left-hand page, and spreads that don't face
  split_spreads: Int = 0,  // which can't even be printed, so they're worse than early reveals
  // How far the misplaced panels are from the end. Of two that clash, the later one is blamed, so
  // that a panel added just before it goes between them.
  earliness: Int = 0,
  pages: Int = 0,
  unevenness: Int = 0,  // each page's unused space, squared, so that the spare room is shared out
}

fn Cost.plus(self, other: Cost) -> Cost {
  Cost {
    misplaced: @misplaced + other.misplaced,
    split_spreads: @split_spreads + other.split_spreads,
    earliness: @earliness + other.earliness,
    pages: @pages + other.pages,
    unevenness: @unevenness + other.unevenness,
  }
}

Cost is Ordered

// Where a page ends, and the cost of it and all the pages after it.
data Choice { end: Size, cost: Cost }
data Choices { left: Choice, right: Choice }

fn Choices.on(self, is_left: Bool) -> Choice {
  if is_left { @left } else { @right }
}

pub fn plan(panels: [Footprint], limits: Limits, first_page: Positive) -> List<Page> {
  claim is_division(panels, result, limits, first_page)

  best = best_choices(panels, limits)
  var pages = List<Page>(), first: Size = 0, number: Int = first_page
  while first < panels.size {
    invariant first <= panels.size
    invariant if pages.size == 0 {
      first == 0 and number == first_page
    } else {
      pages[0].first == 0
        and pages[0].number == first_page
        and follows(panels, pages[pages.size - 1], Page { number, first, end: first })
    }

    invariant every page in pages { fits(panels, page.first, page.end, limits) }
    invariant every i in 1..pages.size { follows(panels, pages[i - 1], pages[i]) }

    end = best[first].on(layout.is_left_hand(number)).end
    pages.push(Page { number, first, end })
    number += layout.pages_taken(panels[first].scale)
    first = end
  }

  pages
}

// Has an entry for each panel, and one more for the end of the story, which costs nothing.
fn best_choices(panels: [Footprint], limits: Limits) -> List<Choices> {
  claim result.size == panels.size + 1
  claim every at in 0..panels.size {
    fits(panels, at, result[at].left.end, limits) and fits(panels, at, result[at].right.end, limits)
  }

  finished = Choice { end: panels.size, cost: Cost {} }
  var best = List.filled(panels.size + 1, Choices { left: finished, right: finished })
  for first in reverse 0..panels.size {
    invariant best.size == panels.size + 1
    invariant every at in first..panels.size {
      fits(panels, at, best[at].left.end, limits) and fits(panels, at, best[at].right.end, limits)
    }

    last_end = furthest_end(panels, first, limits)
    best[first] = Choices {
      left: best_page(panels, first, last_end, true, limits, best),
      right: best_page(panels, first, last_end, false, limits, best),
    }
  }

  best
}

// Returns the end of the fullest page that can start at `first`.
fn furthest_end(panels: [Footprint], first: Size, limits: Limits) -> Size {
  require first < panels.size
  claim first < result <= panels.size
  claim every end in first + 1..result + 1 { fits(panels, first, end, limits) }

  var space = 0, words = 0
  for at in first..panels.size {
    invariant space == panels[first..at].sum(panel => layout.space_taken(panel.scale, limits.space))
    invariant words == panels[first..at].sum(panel => panel.words)
    invariant every end in first + 1..at + 1 { fits(panels, first, end, limits) }

    space += layout.space_taken(panels[at].scale, limits.space)
    words += panels[at].words
    if space > limits.space or words > limits.words { return max(at, first + 1) }
  }

  panels.size
}

fn best_page(
  panels: [Footprint],
  first: Size,
  last_end: Size,
  is_left: Bool,
  limits: Limits,
  best: [Choices],
) -> Choice {
  claim first < result.end <= last_end

  opener = panels[first]
  is_next_left = is_left == (opener.scale is :spread)
  var cost = opening_cost(opener, is_left, panels.size - first), chosen: Choice? = none
  var unused = cost.pages * limits.space
  for at in first..last_end {
    invariant if chosen is some(choice) { first < choice.end <= at }

    if at > first and panels[at].is_reveal {
      cost.misplaced += 1
      cost.earliness += panels.size - at
    }

    unused -= layout.space_taken(panels[at].scale, limits.space)
    cost.unevenness = unused * unused
    total = cost.plus(best[at + 1].on(is_next_left).cost)

    // A tie goes to the fuller page, which leaves the roomier one for later in the scene.
    if chosen is some(rival) and rival.cost < total { continue }
    chosen = Choice { end: at + 1, cost: total }
  }

  chosen else panic("a page can always hold one panel")
}

fn opening_cost(opener: Footprint, is_left: Bool, panels_to_go: Int) -> Cost {
  split_spreads = if opener.scale is :spread and not is_left { 1 } else { 0 }
  early_reveals = if opener.is_reveal and not is_left { 1 } else { 0 }
  Cost {
    misplaced: split_spreads + early_reveals,
    split_spreads,
    earliness: (split_spreads + early_reveals) * panels_to_go,
    pages: layout.pages_taken(opener.scale),
  }
}
