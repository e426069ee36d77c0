// Puts a script's lines together into panels.
import unicode
import ./dialogue { EmphasisError }
import ./footnotes
import ./script { Balloon, Panel, Prose, Script }
import ./syntax { Cue, Indent }

// Every mistake in a script, so that the writer can mend them all at once.
pub data Mistakes { all: List<Mistake> }
pub data Mistake { line: Int, problem: Problem }

pub type Problem =
  | not_utf8
  | bad_line(syntax.Problem)
  | bad_emphasis(EmphasisError)
  | empty_balloon
  | outside_panel
  | unclear_continuation
  | unclear_tabs
  | heading_in_balloon
  | before_scene_panel
  | empty_scene
  | no_panels

pub fn Problem.message(self) -> Text {
  match self {
    :not_utf8 => "this line isn't UTF-8. Save the script as plain text in that encoding"
    :bad_line(problem) => problem.message()
    :bad_emphasis(error) => error.message
    :empty_balloon => "this balloon has no text"
    :outside_panel => "only one TITLE: line and // comments can come before the first PANEL"
    :unclear_continuation =>
      "indent this line to continue the balloon, or put a blank line above it if it's description"
    :unclear_tabs => "whether this line continues the balloon depends on how wide tabs are. "
      + "Indent it further, or put a blank line above it if it's description"
    :heading_in_balloon =>
      `put a blank line above this heading, or a \ before it if it continues the balloon`
    :before_scene_panel =>
      "only blank lines and // comments can come between a SCENE line and its first PANEL"
    :empty_scene => `this scene has no panel. If the line is ordinary text, begin it with \`
    :no_panels => "the script has no panels. Begin each with a line that says PANEL"
  }
}

// A balloon whose text may go on in the next line.
data OpenBalloon { line: Int, indent: Indent, cue: Cue }

// A scene whose first panel is still to come.
data OpenScene { line: Int, text: Text }

type Parser {
  script: Script = Script { title: none, panels: [] },
  open: OpenBalloon? = none,
  closed_indent: Indent? = none,  // of the last balloon, until description or a heading follows it
  scene: OpenScene? = none,
  mistakes: List<Mistake> = [],
}

pub fn parse(input: [u8]) -> Script {
  text = input.utf8() else {
    index = input.split('\n').list().find_where(line => line.utf8() is none)
      else panic("some line has the bad bytes")
    fail Mistakes { all: [Mistake { line: index + 1, problem: :not_utf8 }] }
  }

  var parser = Parser {}
  for index, line in text.lines() { parser.add_line(index + 1, line) }
  parser.close_balloon()
  parser.refuse_empty_scene()

  if parser.script.panels.is_empty() and parser.mistakes.is_empty() { parser.refuse(1, :no_panels) }
  if not parser.mistakes.is_empty() {
    fail Mistakes { all: parser.mistakes.sorted_by(mistake => mistake.line) }
  }

  parser.script
}

fn Parser.add_line(edit self, line: Int, text: Str) {
  read = syntax.read_line(text) catch problem {
    @close_balloon()
    @refuse(line, :bad_line(problem))

    // The lines under a mistyped first heading aren't mistakes too, and nor is its scene.
    if @script.panels.is_empty() { @script.panels.push(Panel { line }) }
    if problem is not :bad_cue | :two_kinds { @scene = none }
    return
  }

  indent = syntax.indent_of(text)
  is_under_balloon = @open is some(open) and indent.is_past(open.indent)
  match read {
    :comment => {}
    :blank => @close_balloon()
    :scene(scene) => {
      @close_balloon()

      // It may be the balloon's own words, and then the lines after it are in order.
      if is_under_balloon { return @refuse(line, :heading_in_balloon) }
      @refuse_empty_scene()
      @scene = OpenScene { line, text: scene }
    }
    :heading(heading) => {
      if is_under_balloon { @refuse(line, :heading_in_balloon) }
      @close_balloon()
      @closed_indent = none
      scene = @scene.take()?.text
      @script.panels.push(Panel { line, scene, scale: heading.scale, is_reveal: heading.is_reveal })
    }
    :cue(cue) => {
      @close_balloon()
      @open = OpenBalloon { line, indent, cue }
    }
    :prose(prose) => {
      is_second_paragraph =
        @open is none and @closed_indent.take() is some(above) and indent.is_past(above)
      @add_prose(line, indent, prose)

      // A refused script gets no warnings, and nor does the title, which is before the first panel.
      if @mistakes.is_empty() and not @script.panels.is_empty() and not syntax.is_escaped(text) {
        @script.prose.push(Prose { line, text: prose, is_second_paragraph })
      }
    }
  }
}

fn Parser.add_prose(edit self, line: Int, indent: Indent, prose: Str) {
  if edit @open is some(open) {
    // A guess here would either letter description or leave dialogue unlettered.
    if not indent.is_past(open.indent) {
      @close_balloon()
      return @refuse(line, :unclear_continuation)
    }

    if not open.cue.text.is_empty() { open.cue.text.push(' ') }
    open.cue.text.add(prose)

    // The balloon keeps the line, so that it isn't also refused as empty or unclosed.
    if not indent.is_clearly_past(open.indent) { @refuse(line, :unclear_tabs) }
  } else if @scene is not none {
    @refuse(line, :before_scene_panel)
  } else if edit @script.panels.last() is some(panel) {
    panel.description.push(prose)
  } else if @script.title is none and title_in(prose) is some(title) {
    @script.title = title
  } else {
    @refuse(line, :outside_panel)
  }
}

fn title_in(prose: Str) -> Str? {
  (label, some(title)) = prose.cut(':') else return none
  if label.equals_no_case_ascii("title") and not title.is_blank() {
    unicode.trim(title)
  } else {
    none
  }
}

fn Parser.close_balloon(edit self) {
  OpenBalloon { line, indent, cue } = @open.take() else return
  @closed_indent = indent
  if cue.text.is_empty() { return @refuse(line, :empty_balloon) }
  words = footnotes.parse(cue.text, is_caption: cue.kind is :caption) catch error {
    return @refuse(line, :bad_emphasis(error))
  }

  if @scene is not none { return @refuse(line, :before_scene_panel) }
  edit panel = @script.panels.last() else return @refuse(line, :outside_panel)
  panel.balloons.push(Balloon {
    line,
    speaker: cue.speaker,
    kind: cue.kind,
    notes: cue.notes,
    dialogue: words,
  })
}

fn Parser.refuse_empty_scene(edit self) {
  if @scene.take() is some(scene) { @refuse(scene.line, :empty_scene) }
}

fn Parser.refuse(edit self, line: Int, take problem: Problem) {
  @mistakes.push(Mistake { line, problem })
}
