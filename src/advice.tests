import ./planner
import ./script

fn is_clear(panels: [Footprint], limits: Limits, first_page: Positive) -> Bool {
  for page in planner.plan(panels, limits, first_page) {
    for at in page.first..page.end {
      needs_turn = panels[at].is_reveal or panels[at].scale is :spread
      if needs_turn and (at > page.first or page.number % 2 == 1) { return false }
    }
  }

  true
}

type SmallSpace = Int where 1 <= it <= 7
type FewWords = Size where it <= 11
data Sketch { scale: script.Scale, is_reveal: Bool, words: FewWords, opens_scene: Bool }

test "following the advice clears every conflict, and none of it can be skipped" (
  story: List<Sketch>,
  space: SmallSpace,
  first_page: Positive,
  goes_below_scene: Bool,
) {
  panels = story.map(it => Footprint {
    scale: it.scale,
    is_reveal: it.is_reveal,
    words: it.words,
    opens_scene: it.opens_scene,
  })

  limits = Limits { space, words: 10 }
  advised = gaps(panels, limits, first_page)

  // Skipping -1 follows all of the advice.
  for skipped in -1..advised.size {
    var mended = copy panels
    for index, at in reverse advised {
      if index != skipped {
        opens_scene = goes_below_scene and replace(edit mended[at].opens_scene, false)
        mended.insert(at, Footprint { scale: :normal, is_reveal: false, words: 0, opens_scene })
      }
    }

    expect is_clear(mended, limits, first_page) == (skipped == -1)
  }
}

test "two panels can't share a page to make room for a turn if the second opens a scene" {
  plain = Footprint { scale: :normal, is_reveal: false, words: 0 }
  opener = Footprint { ..plain, opens_scene: true }
  surprise = Footprint { ..plain, is_reveal: true }
  limits = Limits { space: 6, words: 10 }
  expect gaps([opener, plain, surprise], limits, 1) == []
  expect gaps([plain, opener, surprise], limits, 1) == [2]
}
