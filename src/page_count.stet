// Chooses where the pages break when the story has to take a given number of them.
//
// The number of pages that are still to come then decides a page's side. So this works back from
// the last panel too, and finds the best page that starts at each panel for each such number.
part of planner

// The best pages that start at one panel, if the story takes `fewest` pages from there, one more,
// and so on. It has none for a number that the rest of the story can't fill.
data Endings { fewest: Int, choices: List<Choice?> }

fn Endings.taking(self, pages: Int) -> Choice? { try @choices.get(pages - @fewest) }

// The plan takes `count` pages, or else the nearest number that any plan can.
pub fn plan_to_count(
  panels: [Footprint],
  limits: Limits,
  first_page: Positive,
  count: PageCount,
) -> List<PlannedPage> {
  claim is_division(panels, result, limits, first_page)
  claim every other: List<PlannedPage> {
    if is_division(panels, other, limits, first_page) {
      is_as_near(length(panels, result), length(panels, other), count)
    }
  }

  claim every other: List<PlannedPage> {
    if is_division(panels, other, limits, first_page)
        and length(panels, other) == length(panels, result) {
      is_no_worse(rating(panels, result, limits), rating(panels, other, limits))
    }
  }

  // Every length between these has a plan, since any page of several panels can be split in two.
  fewest = fewest_pages(panels, limits)
  most = panels.sum(panel => layout.pages_taken(panel.scale))
  total = max(fewest[0], min(count, most))

  end_page = first_page + total
  best = best_endings(panels, limits, fewest, total - fewest[0], end_page)
  proof has_ending(panels, limits, fewest, total - fewest[0], end_page, best, 0, total)
  spec least = expected(best, 0, total)
  prove every other: List<PlannedPage> {
    if is_division(panels, other, limits, first_page) {
      fewest[0] <= length(panels, other) <= most
        and if length(panels, other) == total { is_no_worse(least, rating(panels, other, limits)) }
    }
  } by {
    none_of_that_length_is_better(
      panels,
      limits,
      fewest,
      total - fewest[0],
      end_page,
      best,
      other,
      first_page,
    )
  }

  var pages = List<PlannedPage>(), first: Size = 0, number: Int = first_page
  while first < panels.size {
    invariant if pages.size == 0 {
      first == 0 and number == first_page
    } else {
      pages[0].first == 0
        and pages[0].number == first_page
        and follows(panels, pages[pages.size - 1], PlannedPage { number, first, end: first })
    }

    invariant length(panels, pages) == number - first_page
    invariant added(rating(panels, pages, limits), expected(best, first, end_page - number))
      == least

    // This shows that the panic below is never reached.
    invariant ending(best, first, end_page - number) is not none

    prove is_best_of(
      panels,
      limits,
      end_page,
      best,
      first,
      end_page - number,
      ending(best, first, end_page - number),
    )
    choice = best[first].taking(end_page - number) else panic("that length has a plan")
    proof preferences.adds_up(panels, pages, PlannedPage { number, first, end: choice.end }, limits)
    pages.push(PlannedPage { number, first, end: choice.end })
    number += layout.pages_taken(panels[first].scale)
    first = choice.end
  }

  pages
}

// How many pages the story needs from each panel on, and from its end.
fn fewest_pages(panels: [Footprint], limits: Limits) -> List<Int> {
  claim is_fewest(panels, limits, result, 0)

  var fewest = List.filled(panels.size + 1, 0)
  for first in reverse 0..panels.size {
    invariant is_fewest(panels, limits, fewest, first)
    invariant every a in first..panels.size + 1 {
      every b in a..panels.size + 1 { fewest[b] <= fewest[a] }
    }

    last_end = furthest_end(panels, first, limits)
    proof drops_opener(panels, limits, first, last_end)
    prove fewest[first + 1] <= width(panels, first) + fewest[last_end]
    prove most_from(panels, first) == width(panels, first) + most_from(panels, first + 1)
    fewest[first] = layout.pages_taken(panels[first].scale) + fewest[last_end]
  }

  fewest
}

// The story takes `spare` more pages than it needs, and stops just before `end_page`. No ending can
// take more spare pages than the whole story does, which keeps the table small for a long one.
fn best_endings(
  panels: [Footprint],
  limits: Limits,
  fewest: [Int],
  spare: Size,
  end_page: Int,
) -> List<Endings> {
  require fewest.size == panels.size + 1
  claim is_filled(panels, limits, fewest, spare, end_page, result, 0)

  var best = List.filled(panels.size, Endings { fewest: 0, choices: [] })
  best.push(Endings { fewest: 0, choices: [Choice { end: panels.size, cost: Cost {} }] })
  for first in reverse 0..panels.size {
    invariant is_filled(panels, limits, fewest, spare, end_page, best, first)

    last_end = furthest_end(panels, first, limits)
    var choices = List<Choice?>()
    for to_go in fewest[first]..fewest[first] + spare + 1 {
      invariant choices.size == to_go - fewest[first]
      invariant every extra, choice in choices {
        is_best_of(panels, limits, end_page, best, first, fewest[first] + extra, choice)
      }

      choices.push(best_page_of(panels, first, last_end, to_go, end_page, limits, best))
    }

    best[first] = Endings { fewest: fewest[first], choices }
  }

  best
}

// The best page to start at `first`, if it and those after it take `to_go` pages.
fn best_page_of(
  panels: [Footprint],
  first: Size,
  last_end: Size,
  to_go: Int,
  end_page: Int,
  limits: Limits,
  best: [Endings],
) -> Choice? {
  proved require first < last_end <= panels.size and best.size == panels.size + 1
  proved require every end in first + 1..panels.size + 1 {
    fits(panels, first, end, limits) == (end <= last_end)
  }

  proved require if first + 1 < panels.size and ending(best, first + 1, to_go) is some(next) {
    is_best_of(panels, limits, end_page, best, first + 1, to_go, next)
  }

  proved require if first + 1 == panels.size and ending(best, first + 1, to_go) is some(next) {
    next.end == panels.size
  }

  claim is_best_of(panels, limits, end_page, best, first, to_go, result)

  // With one more panel at its start, the best page never stops later, since spare room counts by
  // its square. Without this bound, a large --space would try hundreds of ends each time.
  bound = min(last_end, best[first + 1].taking(to_go)?.end else last_end)
  is_left = layout.is_left_hand(end_page - to_go)
  later = to_go - layout.pages_taken(panels[first].scale)
  prove every end in bound + 1..last_end + 1 {
    if ending(best, end, later) is some(after) {
      ending(best, bound, later) is some(nearer)
        and is_no_worse(
          followed_by(panels, limits, first, bound, is_left, nearer.cost),
          followed_by(panels, limits, first, end, is_left, after.cost),
        )
    }
  } by {
    never_stops_later(panels, limits, end_page, best, first, to_go, bound, end)
  }

  best_page(panels, first, bound, is_left, limits, end => best[end].taking(later)?.cost)
}

// The rest is the proof that no division comes nearer to the count, and that none of the same
// length is better.

spec fn most_from(panels: [Footprint], at: Int) -> Int {
  if 0 <= at <= panels.size {
    panels[at..].sum(panel => layout.pages_taken(panel.scale))
  } else {
    0
  }
}

spec fn is_fewest(panels: [Footprint], limits: Limits, fewest: [Int], from: Int) -> Bool {
  fewest.size == panels.size + 1
    and fewest[panels.size] == 0
    and every at in from..panels.size { is_fewest_at(panels, limits, fewest, at) }
}

spec fn is_fewest_at(panels: [Footprint], limits: Limits, fewest: [Int], at: Int) -> Bool {
  if not (0 <= at < panels.size < fewest.size) { return false }
  fewest[at + 1] <= fewest[at] <= most_from(panels, at)
    and (every end in at + 1..panels.size + 1 {
      if fits(panels, at, end, limits) { fewest[at] <= width(panels, at) + fewest[end] }
    })
    and any end in at + 1..panels.size + 1 {
      fits(panels, at, end, limits) and fewest[at] == width(panels, at) + fewest[end]
    }
}

// The table's entry for a story that takes `to_go` pages from panel `at`.
spec fn ending(best: [Endings], at: Int, to_go: Int) -> Choice? {
  if not (0 <= at < best.size and 0 <= to_go - best[at].fewest < best[at].choices.size) {
    return none
  }

  best[at].choices[to_go - best[at].fewest]
}

spec fn expected(best: [Endings], at: Int, to_go: Int) -> Rating {
  rating_of(if ending(best, at, to_go) is some(choice) { choice.cost } else { Cost {} })
}

spec fn is_best_of(
  panels: [Footprint],
  limits: Limits,
  end_page: Int,
  best: [Endings],
  at: Int,
  to_go: Int,
  choice: Choice?,
) -> Bool {
  is_left = (end_page - to_go) % 2 == 0
  later = to_go - width(panels, at)
  (if choice is some(made) {
    fits(panels, at, made.end, limits)
      and ending(best, made.end, later) is some(after)
      and rating_of(made.cost) == followed_by(panels, limits, at, made.end, is_left, after.cost)
  } else {
    true
  })
    and every end in at + 1..panels.size + 1 {
      if fits(panels, at, end, limits) and ending(best, end, later) is some(after) {
        is_as_good(choice, followed_by(panels, limits, at, end, is_left, after.cost))
      }
    }
}

spec fn is_filled(
  panels: [Footprint],
  limits: Limits,
  fewest: [Int],
  spare: Int,
  end_page: Int,
  best: [Endings],
  from: Int,
) -> Bool {
  0 <= from
    and best.size == panels.size + 1
    and fewest.size == best.size
    and best[panels.size].fewest == 0
    and best[panels.size].choices.size == 1
    and best[panels.size].choices[0] is some(finished)
    and finished.end == panels.size
    and finished.cost == Cost {}
    and (every at in from..panels.size {
      best[at].fewest == fewest[at] and best[at].choices.size == spare + 1
    })
    and every at in from..panels.size {
      every to_go in fewest[at]..fewest[at] + spare + 1 {
        is_best_of(panels, limits, end_page, best, at, to_go, ending(best, at, to_go))
      }
    }
}

// A page of several panels still fits without its first, and holds no spread.
proof fn drops_opener(panels: [Footprint], limits: Limits, first: Int, end: Int) {
  require fits(panels, first, end, limits)
  claim if end > first + 1 {
    fits(panels, first + 1, end, limits)
      and width(panels, first) == 1
      and width(panels, first + 1) == 1
  }
}

// Why `best_page_of` needn't look past `bound`.
proof fn never_stops_later(
  panels: [Footprint],
  limits: Limits,
  end_page: Int,
  best: [Endings],
  first: Int,
  to_go: Int,
  bound: Int,
  end: Int,
) {
  require fits(panels, first, end, limits), bound < end
  require ending(best, first + 1, to_go) is some(next)
    and next.end == bound
    and is_best_of(panels, limits, end_page, best, first + 1, to_go, next)

  spec is_left = (end_page - to_go) % 2 == 0
  spec later = to_go - width(panels, first)
  claim if ending(best, end, later) is some(after) {
    ending(best, bound, later) is some(nearer)
      and is_no_worse(
        followed_by(panels, limits, first, bound, is_left, nearer.cost),
        followed_by(panels, limits, first, end, is_left, after.cost),
      )
  }

  drops_opener(panels, limits, first, end)
  preferences.favors_the_shorter(panels, first, bound, end, is_left, limits)
}

// Every length from the fewest pages to the most has a plan.
proof fn has_ending(
  panels: [Footprint],
  limits: Limits,
  fewest: [Int],
  spare: Int,
  end_page: Int,
  best: [Endings],
  at: Int,
  to_go: Int,
) {
  require is_fewest(panels, limits, fewest, 0),
    is_filled(panels, limits, fewest, spare, end_page, best, 0)
  require 0 <= at <= panels.size,
    fewest[at] <= to_go <= fewest[at] + spare,
    to_go <= most_from(panels, at)
  decreases panels.size - at
  claim ending(best, at, to_go) is not none

  if at < panels.size {
    spec later = to_go - width(panels, at)
    if later >= fewest[at + 1] {
      has_ending(panels, limits, fewest, spare, end_page, best, at + 1, later)
    } else {
      // One panel alone on this page would leave too few, so this is the fewest that it can take.
      prove every end in at + 1..panels.size + 1 {
        if fits(panels, at, end, limits) and fewest[at] == width(panels, at) + fewest[end] {
          ending(best, end, later) is not none
        }
      } by {
        has_ending(panels, limits, fewest, spare, end_page, best, end, later)
      }
    }
  }
}

proof fn none_of_that_length_is_better(
  panels: [Footprint],
  limits: Limits,
  fewest: [Int],
  spare: Int,
  end_page: Int,
  best: [Endings],
  pages: [PlannedPage],
  first_page: Int,
) {
  require is_fewest(panels, limits, fewest, 0),
    is_filled(panels, limits, fewest, spare, end_page, best, 0)
  require is_division(panels, pages, limits, first_page)

  spec total = length(panels, pages)
  claim fewest[0] <= total <= most_from(panels, 0)
  claim if total == fewest[0] + spare and first_page + total == end_page {
    is_no_worse(expected(best, 0, total), rating(panels, pages, limits))
  }

  if pages.size > 0 {
    length_is_between(panels, limits, fewest, pages, first_page, 0)
    no_ending_of_that_length_is_better(
      panels,
      limits,
      fewest,
      spare,
      end_page,
      best,
      pages,
      first_page,
      0,
    )
  }
}

proof fn length_is_between(
  panels: [Footprint],
  limits: Limits,
  fewest: [Int],
  pages: [PlannedPage],
  first_page: Int,
  from: Int,
) {
  require is_fewest(panels, limits, fewest, 0), is_division(panels, pages, limits, first_page)
  require 0 <= from < pages.size
  decreases pages.size - from

  spec page = pages[from]
  claim fewest[page.first] <= length(panels, pages[from..]) <= most_from(panels, page.first)

  if from + 1 < pages.size {
    length_is_between(panels, limits, fewest, pages, first_page, from + 1)
  }
}

proof fn no_ending_of_that_length_is_better(
  panels: [Footprint],
  limits: Limits,
  fewest: [Int],
  spare: Int,
  end_page: Int,
  best: [Endings],
  pages: [PlannedPage],
  first_page: Int,
  from: Int,
) {
  require is_fewest(panels, limits, fewest, 0),
    is_filled(panels, limits, fewest, spare, end_page, best, 0)
  require is_division(panels, pages, limits, first_page), 0 <= from < pages.size
  decreases pages.size - from

  spec page = pages[from]
  spec to_go = length(panels, pages[from..])
  claim if to_go <= fewest[page.first] + spare and page.number + to_go == end_page {
    is_as_good(ending(best, page.first, to_go), rating(panels, pages[from..], limits))
  }

  if to_go <= fewest[page.first] + spare and page.number + to_go == end_page {
    spec later = length(panels, pages[from + 1..])
    preferences.adds_up(panels, pages[from + 1..], page, limits)
    prove later == to_go - width(panels, page.first)
    prove fits(panels, page.first, page.end, limits)
    prove is_fewest_at(panels, limits, fewest, page.first)
    prove is_best_of(
      panels,
      limits,
      end_page,
      best,
      page.first,
      to_go,
      ending(best, page.first, to_go),
    )
    if from + 1 < pages.size {
      prove follows(panels, page, pages[from + 1])
      no_ending_of_that_length_is_better(
        panels,
        limits,
        fewest,
        spare,
        end_page,
        best,
        pages,
        first_page,
        from + 1,
      )
    }

    prove is_as_good(ending(best, page.end, later), rating(panels, pages[from + 1..], limits))
    prove is_as_good(
      ending(best, page.first, to_go),
      added(
        rating_on(panels, page.first, page.end, page.number % 2 == 0, limits),
        expected(best, page.end, later),
      ),
    )
  }
}
