// Shows a document as HTML, where emphasis is real bold and italic that can be printed or pasted.
import markup
import ./dialogue { Span }
import ./documents { Block, Document }

const style: Html = embed "style.html"

pub fn render(document: Document) -> Text {
  blocks = document.blocks.map(block => render_block(block))
  page: Html = """
    <!doctype html>
    <meta charset="utf-8">
    <title>{document.title}</title>
    {style}
    <h1>{document.title}</h1>
    {blocks}
    """
  page.text()
}

// Whether these are the two lines that `render` begins with.
pub fn is_head(first: [u8], second: [u8]) -> Bool {
  first == "<!doctype html>".bytes and second == `<meta charset="utf-8">`.bytes
}

fn render_block(block: Block) -> Html {
  match block {
    :page(heading) => "<h2>{heading}</h2>\n"
    :scene(heading) | :panel(heading) => "<h3>{heading}</h3>\n"
    :conflict(message) => "<p class=\"conflict\">Conflict: {message}</p>\n"
    :remark(line) => "<p class=\"remark\">{line}</p>\n"
    :description(line) => "<p>{line}</p>\n"
    :balloon(balloon) => {
      spans = balloon.dialogue.spans.map(span => render_span(span))
      "<dl><dt>{balloon.number}. {balloon.label}</dt><dd>{spans}</dd></dl>\n"
    }
  }
}

fn render_span(span: Span) -> Html {
  match (span.is_bold, span.is_italic) {
    (false, false) => "{span.text}"
    (false, true) => "<i>{span.text}</i>"
    (true, false) => "<b>{span.text}</b>"
    (true, true) => "<b><i>{span.text}</i></b>"
  }
}
