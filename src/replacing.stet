// The rule for which files a document may replace: an empty one, or an earlier document in the same
// format. Anything else may be the writer's only copy.
import ./formats { Format }
import ./parser

// A file that a document mustn't replace.
pub table Obstacle | description: Str {
  script           | "a script"
  other_text       | "a file that doesn't begin as one"
}

// Why a file that holds `contents` has to be kept, or none if it may be replaced.
pub fn obstacle_in(contents: [u8], format: Format) -> Obstacle? {
  if is_script(contents) { return :script }
  if contents.is_empty() or begins_as_document(contents, format) { none } else { :other_text }
}

// An earlier document never passes for one, since its first lines are outside any panel.
fn is_script(contents: [u8]) -> Bool {
  _ = parser.parse(contents) catch _ { return false }
  true
}

// This looks at bytes, since an editor may have changed a document's encoding or its line ends.
fn begins_as_document(contents: [u8], format: Format) -> Bool {
  (first, some(rest)) = contents.cut('\n') else return false
  format.is_head(without_return(first), without_return(rest.cut('\n').0))
}

fn without_return(line: [u8]) -> [u8] { line.strip_suffix("\r") else line }
