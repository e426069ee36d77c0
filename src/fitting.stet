// Chooses where the pages break when the story has to take a given number of them.
//
// The number of pages that are still to come then decides a page's side. So this works back from
// the last panel too, and finds the best page that starts at each panel for each such number.
part of planner

// The best pages that start at one panel, if the story takes `fewest` pages from there, one more,
// and so on. It has none for a number that the rest of the story can't fill.
data Endings { fewest: Int, choices: List<Choice?> }

fn Endings.taking(self, pages: Int) -> Choice? { try @choices.get(pages - @fewest) }

// The plan takes `count` pages, or else the nearest number that any plan can.
pub fn plan_to_count(
  panels: [Footprint],
  limits: Limits,
  first_page: Positive,
  count: PageCount,
) -> List<Page> {
  // Every length between these has a plan, since any page of several panels can be split in two.
  fewest = fewest_pages(panels, limits)
  most = panels.sum(panel => layout.pages_taken(panel.scale))
  total = max(fewest[0], min(count, most))

  end_page = first_page + total
  best = best_endings(panels, limits, fewest, total - fewest[0], end_page)
  var pages = List<Page>(), first: Size = 0, number: Int = first_page
  while first < panels.size {
    choice = best[first].taking(end_page - number) else panic("that length has a plan")
    pages.push(Page { number, first, end: choice.end })
    number += layout.pages_taken(panels[first].scale)
    first = choice.end
  }

  pages
}

// How many pages the story needs from each panel on, and from its end.
fn fewest_pages(panels: [Footprint], limits: Limits) -> List<Int> {
  var fewest = List.filled(panels.size + 1, 0)
  for first in reverse 0..panels.size {
    fewest[first] =
      layout.pages_taken(panels[first].scale) + fewest[furthest_end(panels, first, limits)]
  }

  fewest
}

// The story takes `spare` more pages than it needs, and stops just before `end_page`. No ending can
// take more spare pages than the whole story does, which keeps the table small for a long one.
fn best_endings(
  panels: [Footprint],
  limits: Limits,
  fewest: [Int],
  spare: Size,
  end_page: Int,
) -> List<Endings> {
  var best = List.filled(panels.size, Endings { fewest: 0, choices: [] })
  best.push(Endings { fewest: 0, choices: [Choice { end: panels.size, cost: Cost {} }] })
  for first in reverse 0..panels.size {
    last_end = furthest_end(panels, first, limits)
    var choices = List<Choice?>()
    for to_go in fewest[first]..fewest[first] + spare + 1 {
      choices.push(best_page_of(panels, first, last_end, to_go, end_page, limits, best))
    }

    best[first] = Endings { fewest: fewest[first], choices }
  }

  best
}

// The best page to start at `first`, if it and those after it take `to_go` pages.
fn best_page_of(
  panels: [Footprint],
  first: Size,
  last_end: Size,
  to_go: Int,
  end_page: Int,
  limits: Limits,
  best: [Endings],
) -> Choice? {
  // With one more panel at its start, the best page never stops later, since spare room counts by
  // its square. Without this bound, a large --space would try hundreds of ends each time.
  bound = min(last_end, best[first + 1].taking(to_go)?.end else last_end)
  is_left = layout.is_left_hand(end_page - to_go)
  later = to_go - layout.pages_taken(panels[first].scale)
  best_page(panels, first, bound, is_left, limits, end => best[end].taking(later)?.cost)
}
