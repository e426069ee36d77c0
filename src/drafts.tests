// Drawn scripts, and a model of what the command makes of them. The model works from the drafts
// and calls none of the program's code, so don't merge the two.
import ./script { Kind, Scale }

table Word | typed: Str | html: Str    | count: Int {
  plain    | "oh"       | "oh"         | 1
  accented | "Zoë"      | "Zoë"        | 1
  curse    | `s\*\*t`   | "s**t"       | 1
  slashed  | `a\\b`     | `a\b`        | 1
  foreign  | "<ja>"     | "&lt;ja&gt;" | 1
  entity   | "&lt;"     | "&amp;lt;"   | 1
  dashed   | "no–no…no" | "no–no…no"   | 3
  wordless | "?!"       | "?!"         | 0
}

// The _ stands for the word, and `count` is of the words around it.
table Emphasis   | typed: Str    | html: Str                           | count: Int {
  plain          | "_"           | "_"                                 | 0
  italic         | "*_*"         | "<i>_</i>"                          | 0
  bold           | "**_**"       | "<b>_</b>"                          | 0
  both           | "***_***"     | "<b><i>_</i></b>"                   | 0
  bold_in_italic | "*a **_** a*" | "<i>a </i><b><i>_</i></b><i> a</i>" | 2
  italic_in_bold | "**a *_***"   | "<b>a </b><b><i>_</i></b>"          | 1
}

data Phrase { word: Word, emphasis: Emphasis, starts_line: Bool }
type Phrases = List<Phrase> where it.size <= 4

// Only a caption is given a mark at its start.
type Footnote = unmarked | at_start | at_end

data Speech { kind: Kind, is_named: Bool, has_note: Bool, footnote: Footnote, phrases: Phrases }
type Speeches = List<Speech> where it.size <= 3

// A panel opens a scene on a 4, so that most can still share a page.
type Roll = Int where 1 <= it <= 4

data Draft { roll: Roll, scale: Scale, is_reveal: Bool, is_described: Bool, speeches: Speeches }

pub type Drafts = List<Draft> where 1 <= it.size <= 12

// A balloon starts with its place in the script, so that no two are alike.
pub data ModelBalloon { label: Text, typed: Text, html: Text }

pub data ModelPanel {
  line: Int,
  scene: Text?,
  scale: Scale,
  is_reveal: Bool,
  description: Text?,
  balloons: List<ModelBalloon> = [],
  words: Int = 0,
}

// Returns the script as a writer would type it, and the panels that it means.
pub fn typed_out(drafts: Drafts) -> (Text, List<ModelPanel>) {
  var text = "TITLE: Q&A\n", panels = List<ModelPanel>()
  for p, draft in drafts {
    scene: Text? = if draft.roll == 4 { "SCENE {p}: The *big* reveal & after" } else { none }
    if scene is some(line) { text.add("{line}\n") }
    var panel = ModelPanel {
      line: text.count("\n") + 1,
      scene,
      scale: draft.scale,
      is_reveal: draft.is_reveal,
      description: if draft.is_described { "Shot {p} of *rain* & mud." } else { none },
    }

    text.add("PANEL {panel.marks()}\n")
    if panel.description is some(line) { text.add("{line}\n") }
    for b, speech in draft.speeches {
      var balloon = ModelBalloon { label: label_of(speech), typed: "p{p}b{b}", html: "p{p}b{b}" }
      var words = 1
      mark = if speech.footnote is :at_start and speech.kind is :caption { "*" } else { "" }
      text.add("@{balloon.label}: {mark}{balloon.typed}")
      balloon.typed.insert(0, mark.replace("*", `\*`))
      balloon.html.insert(0, mark)
      for phrase in speech.phrases {
        typed = phrase.emphasis.typed.replace("_", phrase.word.typed)
        text.add("{if phrase.starts_line { "\n  " } else { " " }}{typed}")
        balloon.typed.add(" {typed}")
        balloon.html.add(" {phrase.emphasis.html.replace("_", phrase.word.html)}")
        words += phrase.word.count + phrase.emphasis.count
      }

      if speech.footnote is :at_end {
        text.add(".*")
        balloon.typed.add(`.\*`)
        balloon.html.add(".*")
      }

      text.add("\n")
      panel.balloons.push(balloon)
      if speech.kind != :sfx { panel.words += words }
    }

    panels.push(panel)
  }

  (text, panels)
}

// It's typed just as the documents should show it.
fn label_of(speech: Speech) -> Text {
  match (speech.kind, speech.is_named, speech.has_note) {
    (:caption, false, false) => "CAPTION"
    (:caption, false, true) => "CAPTION (torn)"
    (:sfx, false, false) => "SFX"
    (:sfx, false, true) => "SFX (huge)"
    (:speech, _, false) => "MARA"
    (:speech, _, true) => "MARA (off)"
    (kind, _, false) => "JON ({kind.name})"
    (kind, _, true) => "JON ({kind.name}, off, weak)"
  }
}

pub fn ModelPanel.marks(self) -> Text {
  scale = if @scale is :normal { "" } else { @scale.name }
  "{scale} {if @is_reveal { "reveal" } else { "" }}".trim()
}

pub data ModelPage {
  number: Int,
  panels: List<ModelPanel>,
  miss: (Int, Text)? = none,  // the position of the panel that's told of a missed count, and how
}

pub fn ModelPage.is_spread(self) -> Bool { @panels[0].scale is :spread }

pub fn ModelPage.words(self) -> Int { @panels.sum(panel => panel.words) }

pub fn ModelPage.can_be_shared(self, space: Int, word_limit: Int) -> Bool {
  big_size = if space < 4 { 2 } else { space / 2 }
  @panels.all(panel => panel.scale is :normal | :big)
    and @panels.sum(panel => if panel.scale is :big { big_size } else { 1 }) <= space
    and @words() <= word_limit
    and @panels[1..].all(panel => panel.scene is none)
}

pub fn ModelPage.numbers(self) -> Text {
  if @is_spread() { "{@number}-{@number + 1}" } else { "{@number}" }
}

pub fn ModelPage.side(self) -> Str {
  sides = if @is_spread() { ["facing", "split"] } else { ["left", "right"] }
  sides[@number % 2]
}

// The conflicts of the panel at position `at`.
pub fn ModelPage.conflicts(self, at: Int, word_limit: Int) -> List<Text> {
  panel = @panels[at]
  var found = List<Text>()
  if panel.is_reveal and at > 0 {
    found.push("this reveal is panel {at + 1} of page {@number}, so no page turn hides it")
  } else if panel.is_reveal and @number % 2 == 1 {
    found.push("this reveal opens page {@number}, a right-hand page, so no page turn hides it")
  }

  if @is_spread() and @number % 2 == 1 {
    found.push("this spread is on pages {@number} and {@number + 1}, which don't face each other")
  }

  limit = if @is_spread() { 2 * word_limit } else { word_limit }
  if panel.words > limit {
    found.push("this panel has {panel.words} spoken words by itself, and the limit is {limit}")
  }

  if @miss is some((missed_at, message)) and missed_at == at { found.push(message) }
  found
}

// Puts the panels on pages that have these many each.
pub fn divided(panels: [ModelPanel], sizes: [Int], first_page: Int) -> List<ModelPage> {
  var pages = List<ModelPage>(), first = 0, number = first_page
  for size in sizes {
    page = ModelPage { number, panels: copy panels[first..first + size] }
    first += size
    number += if page.is_spread() { 2 } else { 1 }
    pages.push(page)
  }

  pages
}

pub fn length(pages: [ModelPage]) -> Int { pages.size + pages.count(page => page.is_spread()) }

pub fn mark_missed_count(edit pages: List<ModelPage>, count: Int) {
  total = length(pages)
  ending = "{total} {if total == 1 { "page" } else { "pages" }}, but --pages is {count}"
  if total > count {
    var beyond = 0
    while length(pages[..beyond + 1]) <= count { beyond += 1 }
    pages[beyond].miss = (0, "the story needs at least {ending}")
  } else if total < count {
    edit last = pages[pages.size - 1]
    last.miss = (last.panels.size - 1, "the story fills at most {ending}")
  }
}

// A document's lines from its first page on, without indents, underlines or blank lines.
pub fn document_lines(
  pages: [ModelPage],
  word_limit: Int,
  is_for_artist: Bool,
  is_html: Bool,
) -> List<Text> {
  var lines = List<(Text, Text)>()  // as text, and as HTML
  for page in pages {
    heading = "{if page.is_spread() { "PAGES" } else { "PAGE" }} {page.numbers()} ({page.side()}): "
      + "{page.panels.size.with_noun("panel")}, {page.words().with_noun("word")}"
    lines.push((heading, "<h2>{heading}</h2>"))
    if is_for_artist and page.panels[0].scene is some(line) {
      lines.push((line, "<h3>{escaped(line)}</h3>"))
    }

    var number = 0
    for at, panel in page.panels {
      name = "Panel {at + 1} ({panel.marks()})".replace(" ()", "")
      lines.push((name, "<h3>{name}</h3>"))
      for conflict in page.conflicts(at, word_limit) {
        lines.push(
          ("!! CONFLICT: {conflict}", "<p class=\"conflict\">Conflict: {escaped(conflict)}</p>")
        )
      }

      if is_for_artist and panel.description is some(line) {
        lines.push((line, "<p>{escaped(line)}</p>"))
      } else if not is_for_artist and panel.balloons.is_empty() {
        lines.push(("No lettering.", `<p class="remark">No lettering.</p>`))
      }

      for balloon in panel.balloons {
        number += 1
        cue = "{number}. {balloon.label}"
        lines.push(("{cue}: {balloon.typed}", "<dl><dt>{cue}</dt><dd>{balloon.html}</dd></dl>"))
      }
    }
  }

  lines.map(((text, html)) => if is_html { html } else { text })
}

fn escaped(text: Str) -> Text { text.replace("&", "&amp;").replace("'", "&#39;") }
