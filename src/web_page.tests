import ./documents { composed }

test "emphasis becomes bold and italic" {
  expect render(composed("PANEL reveal\nPANEL\n@A (song): *a* **b** ***c*** \\*d", :letterer))
    .ends_with("""
      <h1>Lettering list</h1>
      <h2>PAGE 1 (right): 2 panels, 4 words</h2>
      <h3>Panel 1 (reveal)</h3>
      <p class="conflict">Conflict: this reveal opens page 1, a right-hand page, so no page turn hides it</p>
      <p class="remark">No lettering.</p>
      <h3>Panel 2</h3>
      <dl><dt>1. A (song)</dt><dd><i>a</i> <b>b</b> <b><i>c</i></b> *d</dd></dl>

      """)
}

// Comics put translated speech in angle brackets, which mustn't vanish as tags.
test "the writer's angle brackets are shown" {
  page = render(composed("TITLE: <x>\nSCENE <x>\nPANEL\n<x>\n@<x> (<x>): <x> **<x>**", :artist))
  expect not page.contains("<x>") and page.count("&lt;x&gt;") == 8
}

test "a page says that it's UTF-8, so that a browser shows accents as they were typed" {
  expect render(composed("PANEL", :artist))
    .starts_with("<!doctype html>\n<meta charset=\"utf-8\">\n")
}
