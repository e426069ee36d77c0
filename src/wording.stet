// The names for pages, panels and conflicts, which every kind of output shares.
import ./book { Conflict, Page }
import ./layout { Limits }
import ./script { Panel }

// Such as "3", or "4-5" for a spread.
pub fn page_numbers(page: Page) -> Text {
  if page.is_spread() { "{page.number}-{page.last_number()}" } else { "{page.number}" }
}

pub fn side(page: Page) -> Str {
  match (page.is_spread(), layout.is_left_hand(page.number)) {
    (false, true) => "left"
    (false, false) => "right"
    (true, true) => "facing"
    (true, false) => "split"
  }
}

// Such as "big reveal". It's empty for an ordinary panel.
pub fn marks(panel: Panel) -> Text {
  var words = List<Str>()
  if panel.scale is not :normal { words.push(panel.scale.name) }
  if panel.is_reveal { words.push("reveal") }
  words.join(" ")
}

// Explains a conflict of the panel at position `at` on the page.
pub fn explain(conflict: Conflict, page: Page, at: Int, limits: Limits) -> Text {
  panel = page.panels[at].panel
  match conflict {
    :early_reveal if at == 0 =>
      "this reveal opens page {page.number}, a right-hand page, so no page turn hides it"
    :early_reveal => "this reveal is panel {at + 1} of page {page.number}, so no page turn hides it"
    :split_spread =>
      "this spread is on pages {page.number} and {page.last_number()}, which don't face each other"
    :too_many_words => "this panel has {panel.spoken_words()} spoken words by itself, and the limit is {book.words_allowed(panel, limits)}"
    :missed_count(miss) => {
      bound = if miss.pages > miss.asked { "needs at least" } else { "fills at most" }
      "the story {bound} {miss.pages.with_noun("page")}, but --pages is {miss.asked}"
    }
  }
}
