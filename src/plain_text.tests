import ./documents { Audience, composed }
import ./script { Kind, Scale }

const cellar_script = """
  TITLE: The Door
  PANEL big reveal
  A cellar door.
  It's *old*.
  @MARA (off, whisper): Is **anyone** there?
  @SFX: KREEE
  PANEL
  @CAPTION (torn): She *knew*.
  PANEL spread
  An ocean, indoors.
  PANEL
  @JON: Oh, s\\*\\*t.
  """

test "the artist's script has description and dialogue, by page" {
  expect render(composed(cellar_script, :artist)) == """
    The Door: Artist's script
    {emphasis_legend}


    PAGE 1 (right): 2 panels, 5 words
    =================================

    Panel 1 (big reveal)
      !! CONFLICT: this reveal opens page 1, a right-hand page, so no page turn hides it
      A cellar door.
      It's *old*.
        1. MARA (whisper, off): Is **anyone** there?
        2. SFX: KREEE

    Panel 2
        3. CAPTION (torn): She *knew*.


    PAGES 2-3 (facing): 1 panel, 0 words
    ====================================

    Panel 1 (spread)
      An ocean, indoors.


    PAGE 4 (left): 1 panel, 2 words
    ===============================

    Panel 1
        1. JON: Oh, s\\*\\*t.

    """
}

test "the lettering list has no description, and says which panels are silent" {
  expect render(composed("PANEL\nRain.\nPANEL\nMud.\n@MARA (thought): *Ugh.*", :letterer)) == """
    Lettering list
    {emphasis_legend}


    PAGE 1 (right): 2 panels, 1 word
    ================================

    Panel 1
      No lettering.

    Panel 2
        1. MARA (thought): *Ugh.*

    """
}

data LetteredPanel { scale: Scale, is_reveal: Bool, kinds: List<Kind> }

// Reads the finished text as a letterer would, and compares it with what was typed.
test "every balloon is under its own panel, and no misplaced panel goes unmarked" (
  drawn: List<LetteredPanel>,
  audience: Audience,
) {
  if drawn.is_empty() { return }
  var text = "", expected = List<(Int, Text)>()
  for p, typed in drawn {
    text.add("PANEL {typed.scale.name} {if typed.is_reveal { "reveal" } else { "" }}\nRain.\n")
    for b, kind in typed.kinds {
      cue = if kind is :speech { "A" } else { "A ({kind.name})" }
      text.add("@{cue}: **p{p}** *b{b}*\n")
      expected.push((p, "{cue}: **p{p}** *b{b}*"))
    }
  }

  var found = List<(Int, Text)>(), panel = -1, number = 0, page = 0, next_page = 1, on_page = 0
  lines = render(composed(text, audience)).lines()
  for at, line in lines {
    if line.starts_with("PAGE") {
      page = next_page
      next_page += if line.starts_with("PAGES") { 2 } else { 1 }
      expect line.starts_with("PAGE {page} ") or line.starts_with("PAGES {page}-{page + 1} ")
      number = 0
      on_page = 0
    } else if line.starts_with("Panel") {
      panel += 1
      on_page += 1
      needs_turn = drawn[panel].is_reveal or drawn[panel].scale is :spread
      is_marked = lines[at + 1].contains("CONFLICT") and not lines[at + 1].contains("words")
      expect is_marked == (needs_turn and (page % 2 == 1 or on_page > 1))
    } else if line.starts_with("    ") {
      number += 1
      found.push((panel, line.trim_prefix("    {number}. ")))
    }
  }

  expect panel + 1 == drawn.size and found == expected
}
