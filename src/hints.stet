// Tells the writer what would leave fewer conflicts: dropping --pages, or adding panels. To find
// out, it may plan the story again, but those plans are never printed or saved.
import ./book { Book }
import ./layout { Footprint, Limits, PageCount, Positive }
import ./planner
import ./report { Remark }
import ./script { Panel, Script }

// `planned` is the script's book, for this first page and count.
pub fn find(
  script: Script,
  planned: Book,
  first_page: Positive,
  count: PageCount?,
) -> List<Remark> {
  footprints = script.panels.map(panel => layout.footprint(panel))
  var remarks = List<Remark>()
  if count is not none and about_count(footprints, planned, first_page) is some(message) {
    remarks.push(Remark { line: script.panels[0].line, message })
  }

  positions = gaps(footprints, planned.limits, first_page)
  if positions.is_empty() { return remarks }

  var message = "add a panel just before this one, to make room for a page turn"
  if count is some(asked) and not helps_at_count(script, positions, planned, first_page, asked) {
    message.add(", though that won't help at this page count")
  }

  for at in positions {
    remarks.push(Remark { line: script.panels[at].line, message })
  }

  remarks
}

// For a book that was made to a count, says if that's what costs it a reveal or a spread.
fn about_count(panels: [Footprint], planned: Book, first_page: Positive) -> Text? {
  free = planner.summary(panels, planned.limits, first_page)
  if free.misplaced >= planned.misplacements() { return none }
  "without --pages, the story takes {free.pages.with_noun("page")} and has fewer conflicts"
}

// The gaps take no account of a count, so the only way to know is to try them.
fn helps_at_count(
  script: Script,
  positions: [Size],
  planned: Book,
  first_page: Positive,
  count: PageCount,
) -> Bool {
  mended = book.paginate(fill_gaps(script, positions), planned.limits, first_page, count)
  report.conflicts(mended).size < report.conflicts(planned).size
}

// Returns the positions of the panels that each need a new one just before them, to clear the
// conflicts of reveals and spreads.
//
// The panels between one reveal or spread and the next have to end on a right-hand page. Try them
// at one to a page. If that ends on the wrong side, letting any two of them share a page mends it,
// so they only need another panel if no two can.
fn gaps(panels: [Footprint], limits: Limits, first_page: Positive) -> List<Size> {
  var found = List<Size>(), is_left = layout.is_left_hand(first_page), can_shrink = false
  for at, panel in panels {
    if panel.is_reveal or panel.scale is :spread {
      if not is_left and not can_shrink { found.push(at) }
      is_left = true
      can_shrink = false
    } else if at > 0 and can_share(panels[at - 1], panel, limits) {
      can_shrink = true
    }

    if panel.scale is not :spread { is_left = not is_left }
  }

  found
}

// The script with a normal, wordless panel before each of these positions, below any scene's line.
fn fill_gaps(script: Script, positions: [Size]) -> Script {
  gap_set = Set.of(positions)
  var panels = List<Panel>()
  for at, panel in script.panels {
    if gap_set.has(at) {
      panels.push(Panel { line: panel.line, scene: panel.scene })
      panels.push(Panel { ..panel, scene: none })
    } else {
      panels.push(panel)
    }
  }

  Script { title: script.title, panels }
}

fn can_share(a: Footprint, b: Footprint, limits: Limits) -> Bool {
  space = layout.space_taken(a.scale, limits.space) + layout.space_taken(b.scale, limits.space)
  space <= limits.space and a.words + b.words <= limits.words and not b.opens_scene
}
