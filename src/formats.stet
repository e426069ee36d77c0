// The formats that a document can be saved in.
import ./documents { Document }
import ./plain_text
import ./web_page

pub table Format | extension: Str {
  text           | "txt"
  html           | "html"
}

pub fn Format.render(self, document: Document) -> Text {
  match self {
    :text => plain_text.render(document)
    :html => web_page.render(document)
  }
}

// Whether a document in this format may begin with these two lines.
pub fn Format.is_head(self, first: [u8], second: [u8]) -> Bool {
  match self {
    :text => plain_text.is_head(first, second)
    :html => web_page.is_head(first, second)
  }
}
