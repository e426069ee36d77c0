// What makes one division of a story better than another. The planner is proved to find the best,
// so don't share this with its Cost.
import ./layout { Footprint, Limits, PlannedPage }

pub spec data Rating {
  misplaced: Int,
  split_spreads: Int,
  earliness: Int,
  pages: Int,
  unevenness: Int,
}

// Each preference decides only between divisions that tie on all those above it.
pub spec fn is_no_worse(a: Rating, b: Rating) -> Bool {
  if a.misplaced != b.misplaced { return a.misplaced < b.misplaced }
  if a.split_spreads != b.split_spreads { return a.split_spreads < b.split_spreads }
  if a.earliness != b.earliness { return a.earliness < b.earliness }
  if a.pages != b.pages { return a.pages < b.pages }
  a.unevenness <= b.unevenness
}

pub spec fn rating(panels: [Footprint], pages: [PlannedPage], limits: Limits) -> Rating {
  unevenness = pages.sum(page => squared(spare_room(panels, page.first, page.end, limits)))
  rated(panels, misplacements(panels, pages), length(panels, pages), unevenness)
}

// The same for one page, which holds the panels in first..end.
pub spec fn rating_on(
  panels: [Footprint],
  first: Int,
  end: Int,
  is_left: Bool,
  limits: Limits,
) -> Rating {
  unevenness = squared(spare_room(panels, first, end, limits))
  rated(panels, misplacements_on(panels, first, end, is_left), width(panels, first), unevenness)
}

spec fn rated(panels: [Footprint], found: [Misplacement], pages: Int, unevenness: Int) -> Rating {
  Rating {
    misplaced: found.size,
    split_spreads: found.count(it => it.is_split_spread),
    earliness: found.sum(it => panels.size - it.at),
    pages,
    unevenness,
  }
}

// An early reveal or a split spread, at its panel's position in the story.
pub spec data Misplacement { at: Int, is_split_spread: Bool }

pub spec fn misplacements(panels: [Footprint], pages: [PlannedPage]) -> [Misplacement] {
  decreases pages.size
  claim result.size == layout.misplaced(panels, pages)

  page = pages.first() else return []
  misplacements_on(panels, page.first, page.end, page.number % 2 == 0)
    + misplacements(panels, pages[1..])
}

spec fn misplacements_on(
  panels: [Footprint],
  first: Int,
  end: Int,
  is_left: Bool,
) -> [Misplacement] {
  decreases end
  claim result.size == layout.misplaced_on(panels, first, end, is_left)

  at = end - 1
  if not (0 <= first <= at < panels.size) or (at == first and is_left) { return [] }
  is_split = at == first and panels[at].scale is :spread
  misplacements_on(panels, first, at, is_left)
    + (if panels[at].is_reveal { [Misplacement { at, is_split_spread: false }] } else { [] })
    + (if is_split { [Misplacement { at, is_split_spread: true }] } else { [] })
}

// How many page numbers the pages take.
pub spec fn length(panels: [Footprint], pages: [PlannedPage]) -> Int {
  pages.sum(page => width(panels, page.first))
}

// A length is the count that was asked for, or else the other one misses it by as much or more, and
// on the same side.
pub spec fn is_as_near(length_of_plan: Int, other: Int, count: Int) -> Bool {
  length_of_plan == count or count < length_of_plan <= other or other <= length_of_plan < count
}

pub spec fn width(panels: [Footprint], first: Int) -> Int {
  if 0 <= first < panels.size and panels[first].scale is :spread { 2 } else { 1 }
}

pub spec fn spare_room(panels: [Footprint], first: Int, end: Int, limits: Limits) -> Int {
  if not (0 <= first <= end <= panels.size) { return 0 }
  width(panels, first) * limits.space
    - panels[first..end].sum(panel => layout.space_taken(panel.scale, limits.space))
}

spec fn squared(n: Int) -> Int { n * n }

pub spec fn added(a: Rating, b: Rating) -> Rating {
  Rating {
    misplaced: a.misplaced + b.misplaced,
    split_spreads: a.split_spreads + b.split_spreads,
    earliness: a.earliness + b.earliness,
    pages: a.pages + b.pages,
    unevenness: a.unevenness + b.unevenness,
  }
}

// What a panel does to the rating of a page that it doesn't open.
pub proof fn one_more_panel(
  panels: [Footprint],
  first: Int,
  at: Int,
  is_left: Bool,
  limits: Limits,
) {
  require 0 <= first < at < panels.size

  spec before = rating_on(panels, first, at, is_left, limits)
  spec after = rating_on(panels, first, at + 1, is_left, limits)
  claim after.split_spreads == before.split_spreads
  claim after.earliness
    == before.earliness + if panels[at].is_reveal { panels.size - at } else { 0 }
}

// A panel that's put at the start of a page does no more harm to a short page than to a long one.
pub proof fn favors_the_shorter(
  panels: [Footprint],
  first: Int,
  near: Int,
  far: Int,
  is_left: Bool,
  limits: Limits,
) {
  require 0 <= first, first + 1 < near <= far <= panels.size
  require width(panels, first) == 1, width(panels, first + 1) == 1
  claim is_no_worse(
    added(
      rating_on(panels, first, near, is_left, limits),
      rating_on(panels, first + 1, far, is_left, limits),
    ),
    added(
      rating_on(panels, first, far, is_left, limits),
      rating_on(panels, first + 1, near, is_left, limits),
    ),
  )

  same_faults(panels, first, near, far, is_left, limits)
  spec taken = layout.space_taken(panels[first].scale, limits.space)
  spec more = spare_room(panels, first + 1, near, limits)
  spec less = spare_room(panels, first + 1, far, limits)

  // Taking the same space from both pages lowers the square of the roomier one by more.
  prove squared(more - taken) + squared(less) <= squared(less - taken) + squared(more)
}

// The panels in near..far bring the same conflicts to a page, wherever it starts.
proof fn same_faults(
  panels: [Footprint],
  first: Int,
  near: Int,
  far: Int,
  is_left: Bool,
  limits: Limits,
) {
  require 0 <= first, first + 1 < near <= far <= panels.size
  decreases far - near

  spec a = added(
    rating_on(panels, first, near, is_left, limits),
    rating_on(panels, first + 1, far, is_left, limits),
  )
  spec b = added(
    rating_on(panels, first, far, is_left, limits),
    rating_on(panels, first + 1, near, is_left, limits),
  )
  claim a.misplaced == b.misplaced
    and a.split_spreads == b.split_spreads
    and a.earliness == b.earliness

  if near < far {
    same_faults(panels, first, near, far - 1, is_left, limits)
    one_more_panel(panels, first, far - 1, is_left, limits)
    one_more_panel(panels, first + 1, far - 1, is_left, limits)
  }
}

// A page adds its own rating to that of the pages before or after it.
pub proof fn adds_up(panels: [Footprint], pages: [PlannedPage], page: PlannedPage, limits: Limits) {
  spec own = rating_on(panels, page.first, page.end, page.number % 2 == 0, limits)
  claim rating(panels, pages + [page], limits) == added(rating(panels, pages, limits), own)
  claim rating(panels, [page] + pages, limits) == added(own, rating(panels, pages, limits))

  misplacements_follow(panels, pages, page)
}

proof fn misplacements_follow(panels: [Footprint], pages: [PlannedPage], page: PlannedPage) {
  decreases pages.size
  claim misplacements(panels, pages + [page])
    == misplacements(panels, pages)
      + misplacements_on(panels, page.first, page.end, page.number % 2 == 0)

  if pages.size > 0 { misplacements_follow(panels, pages[1..], page) }
}
