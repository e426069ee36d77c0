// What pages are, and the rules that any division of panels into pages has to follow.
import ./script { Panel, Scale }

pub type Space = Int where 1 <= it <= 1000
pub type PageCount = Int where 1 <= it <= 1000
pub type Positive = Int where 1 <= it <= 1_000_000_000  // so that sums of these always fit

pub data Limits {
  space: Space,     // how many normal panels fill a page
  words: Positive,  // how many spoken words a page can hold
}

// All that the planner is told about a panel.
pub data Footprint { scale: Scale, is_reveal: Bool, words: Size, opens_scene: Bool = false }

pub fn footprint(panel: Panel) -> Footprint {
  claim result.scale == panel.scale and result.is_reveal == panel.is_reveal
  claim result.words == panel.spoken_words()
  claim result.opens_scene == (panel.scene is not none)

  Footprint {
    scale: panel.scale,
    is_reveal: panel.is_reveal,
    words: panel.spoken_words(),
    opens_scene: panel.scene is not none,
  }
}

// A page as the planner sees it: the panels in first..end. A spread is one, with two numbers.
pub data PlannedPage { number: Int, first: Size, end: Size }

// A book opens on page 1, which is on the right, so a turn always shows an even page on the left.
pub fn is_left_hand(page_number: Int) -> Bool {
  claim result == (page_number % 2 == 0)

  page_number.floor_mod(2) == 0
}

pub fn pages_taken(scale: Scale) -> Int {
  if scale is :spread { 2 } else { 1 }
}

pub fn space_taken(scale: Scale, page_space: Space) -> Int {
  claim 1 <= result <= 2 * page_space
  claim if scale is :splash | :spread { result >= page_space }
  claim if scale is :normal { result == 1 }

  // A big panel is as large as lets two share a page. On a page too small for that, it still takes
  // more than a normal one, if there's more to take.
  claim if scale is :big and page_space >= 4 { 2 * result <= page_space < 2 * (result + 1) }
  claim if scale is :big and page_space < 4 { result == min(2, page_space) }

  match scale {
    :normal => 1
    :big => min(max(page_space / 2, 2), page_space)
    :splash => page_space
    :spread => 2 * page_space
  }
}

// A panel can always have a page to itself. Panels that share one have to be within both limits,
// and in the same scene.
pub spec fn fits(panels: [Footprint], first: Int, end: Int, limits: Limits) -> Bool {
  0 <= first < end <= panels.size
    and (end == first + 1 or is_within(panels[first..end], limits))
    and every at in first + 1..end { not panels[at].opens_scene }
}

pub spec fn is_within(panels: [Footprint], limits: Limits) -> Bool {
  panels.sum(panel => space_taken(panel.scale, limits.space)) <= limits.space
    and panels.sum(panel => panel.words) <= limits.words
}

// Each page fits, and takes up the panels and the numbering where the page before it left off.
pub spec fn is_division(
  panels: [Footprint],
  pages: [PlannedPage],
  limits: Limits,
  first_page: Int,
) -> Bool {
  if pages.size == 0 { return panels.size == 0 }
  pages[0].first == 0
    and pages[0].number == first_page
    and pages[pages.size - 1].end == panels.size
    and (every page in pages { fits(panels, page.first, page.end, limits) })
    and (every i in 1..pages.size { follows(panels, pages[i - 1], pages[i]) })
}

pub spec fn follows(panels: [Footprint], page: PlannedPage, next: PlannedPage) -> Bool {
  is_spread = page.first < panels.size and panels[page.first].scale is :spread
  next.first == page.end and next.number == page.number + if is_spread { 2 } else { 1 }
}

// Counts the reveals that don't open a left-hand page, and the spreads that don't start on one.
pub spec fn misplaced(panels: [Footprint], pages: [PlannedPage]) -> Int {
  pages.sum(page => misplaced_on(panels, page.first, page.end, page.number % 2 == 0))
}

pub spec fn misplaced_on(panels: [Footprint], first: Int, end: Int, is_left: Bool) -> Int {
  if not (0 <= first < end <= panels.size) { return 0 }
  early_opener = if panels[first].is_reveal and not is_left { 1 } else { 0 }
  split_spread = if panels[first].scale is :spread and not is_left { 1 } else { 0 }
  early_opener + split_spread + panels[first + 1..end].count(panel => panel.is_reveal)
}
