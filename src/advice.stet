// Finds where one more panel would clear the conflicts of reveals and spreads.
//
// The panels between one reveal or spread and the next have to end on a right-hand page. Try them
// at one to a page. If that ends on the wrong side, letting any two of them share a page mends it,
// so they only need another panel if no two can.
import ./layout { Footprint, Limits, Positive }
import ./script { Panel, Script }

// Returns the positions of the panels that each need a new one just before them.
pub fn gaps(panels: [Footprint], limits: Limits, first_page: Positive) -> List<Size> {
  var found = List<Size>(), is_left = layout.is_left_hand(first_page), can_shrink = false
  for at, panel in panels {
    if panel.is_reveal or panel.scale is :spread {
      if not is_left and not can_shrink { found.push(at) }
      is_left = true
      can_shrink = false
    } else if at > 0 and can_share(panels[at - 1], panel, limits) {
      can_shrink = true
    }

    if panel.scale is not :spread { is_left = not is_left }
  }

  found
}

// The script with a normal, wordless panel before each of these positions, below any scene's line.
pub fn fill_gaps(script: Script, positions: [Size]) -> Script {
  gap_set = Set.of(positions)
  var panels = List<Panel>()
  for at, panel in script.panels {
    if gap_set.has(at) {
      panels.push(Panel { line: panel.line, scene: panel.scene })
      panels.push(Panel { ..panel, scene: none })
    } else {
      panels.push(panel)
    }
  }

  Script { title: script.title, panels }
}

fn can_share(a: Footprint, b: Footprint, limits: Limits) -> Bool {
  space = layout.space_taken(a.scale, limits.space) + layout.space_taken(b.scale, limits.space)
  space <= limits.space and a.words + b.words <= limits.words and not b.opens_scene
}
