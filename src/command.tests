// Helpers for the tests that run the real command on a simulated machine. Each of those tests is in
// the file for its subject.
import server/scenarios { CommandResult, read_file, run_command }
import ./drafts { Drafts, ModelPage }
import ./layout { Positive }
import ./main

pub const story = """
  TITLE: The Door
  PANEL big
  A cellar door.
  @MARA (whisper, off): Is **anyone** there?
  @SFX: KREEE

  PANEL
  @CAPTION: She *knew* better.
  PANEL spread reveal
  An ocean, indoors.
  @JON (shout): ***Run!***
  PANEL
  """

pub const story_plan = """
  Page  Side    Line  Words  Panels
     1  right      2      6  [big] [ ]
   2-3  facing     9      1  [spread reveal]
     4  left      12      0  [ ]

  4 pages, 4 panels, 0 conflicts

  """

pub const document_paths: List<Text> = ["out/artist-script.txt", "out/lettering-list.txt"]

// Runs `scene` on a machine that has `story` in a file of that name.
pub fn with_tool(scene: fn()) {
  scenarios.run(main.main, autostart: false, files: [("story", story)], scene)
}

pub fn saved(path: Str) -> Text { read_file(path) else panic("the file was written") }

pub fn refused(stderr: Str) -> CommandResult { CommandResult { exit_code: 2, stderr } }

pub fn one_panel_plan(words: Int) -> Text {
  """
    Page  Side   Line  Words  Panels
       1  right     1      {words}  [ ]

    1 page, 1 panel, 0 conflicts

    """
}

pub fn panel_with_words(count: Size) -> Text { "PANEL\n@A: {"oh ".repeat(count)}\n" }

pub type SmallSpace = Int where 1 <= it <= 12
type FewWords = Int where 1 <= it <= 40
type FewPages = Int where 1 <= it <= 16

// Options for a drawn script, with limits that are small enough for it to reach.
pub data Asked { space: SmallSpace, words: FewWords, first_page: Positive, pages: FewPages? }

pub fn Asked.options(self) -> Text {
  pages: Text = if @pages is some(count) { "--pages {count}" } else { "" }
  "--space {@space} --words {@words} --first-page {@first_page} {pages}"
}

// Runs the command, and takes its page breaks from the count of boxes in each row of its plan.
pub fn run_drafts(drawn: Drafts, asked: Asked, more: Str = "") -> (CommandResult, List<ModelPage>) {
  (input, panels) = drafts.typed_out(drawn)
  result = run_command("- {asked.options()} {more}", input)
  sizes = result.stdout.lines().map(row => Int(row.count("["))).filter(size => size > 0)
  expect sizes.sum() == panels.size
  var pages = drafts.divided(panels, sizes, asked.first_page)
  if asked.pages is some(count) { drafts.mark_missed_count(edit pages, count) }
  (result, pages)
}
