import ./sequences { every_sequence }

fn plain(text: Str) -> Span { Span { text } }
fn bold(text: Str) -> Span { Span { text, is_bold: true } }
fn italic(text: Str) -> Span { Span { text, is_italic: true } }
fn both(text: Str) -> Span { Span { text, is_bold: true, is_italic: true } }

test "asterisks mark emphasis" {
  expect parse("Get **down**, *now*!").spans
    == [plain("Get "), bold("down"), plain(", "), italic("now"), plain("!")]
  expect parse("***No way***").spans == [both("No way")]
  expect parse("*I said **no** twice*").spans == [italic("I said "), both("no"), italic(" twice")]
  expect parse("un**believ**able, yes").spans == [plain("un"), bold("believ"), plain("able, yes")]
  expect parse("*a**b**c d*").spans == [italic("a"), both("b"), italic("c d")]
  expect parse("'*runnin'*'").spans == [plain("'"), italic("runnin'"), plain("'")]
  expect parse("well--**not now**").spans == [plain("well--"), bold("not now")]
}

test "a backslash escapes an asterisk or a backslash, and nothing else" {
  expect parse(`f\*\*k \\ a\b \`).spans == [plain(`f**k \ a\b \`)]
}

test "asterisks that aren't clearly emphasis are refused" {
  expect parse("**never closed") fails :unclosed
  expect parse("**uneven*.") fails :unclosed
  expect parse(each("5 * 3 * 2", "f*** this s***", "*a *", "****a****", "footnote*")) fails :stray
  expect parse("f**k this s**t") fails :mid_word
}

test "emphasis that starts inside a word can't leave it, even with more emphasis in between" {
  expect parse(each("f**k*n*g s**t", "f*ck**ng** this sh*t")) fails :mid_word
  expect parse("f**k*n*g** hell").spans
    == [plain("f"), bold("k"), both("n"), bold("g"), plain(" hell")]
}

test "two curses in one balloon aren't taken for emphasis" {
  expect parse(
    each("F**k...s**t!", "sh*t—sh*t", "What the #$*%! Get the #$*% out!")
  ) fails :mid_word
  expect parse(`Press "*", then "*"`) fails :stray
}

test "an accent that's typed after its letter is inside the word" {
  expect parse(each("é**k this s**t", "e\u{301}**k this s**t", "का**म यह सा**म")) fails :mid_word
  expect parse("कु**ा यह सा**ा") fails :mid_word
  expect parse("❤\u{fe0f}**love you**").spans == [plain("❤\u{fe0f}"), bold("love you")]
}

test "words are counted as a reader would count them" {
  expect parse("Don't touch the well-oiled lamp.").word_count() == 5
  expect parse("Wait--what...no—no…").word_count() == 4
  expect parse("un**believ**able").word_count() == 1
  expect parse("... ?! -- -").word_count() == 0
  expect parse("Привет,\u{a0}мир 3.14").word_count() == 3
}

test "a sentence without spaces is one word" {
  expect parse(each("我不知道，你在说什么。", "それは知らなかった。", "ฉันไม่รู้")).word_count() == 1
}

const gaps: List<Text> = [
  " ",
  "\t",
  "\u{a0}",
  "\u{3000}",
  "--",
  "---",
  "–",
  "—",
  "...",
  "....",
  "…",
]

test "each kind of space, dash and ellipsis separates words by itself" {
  expect parse("yes{each(gaps)}no").word_count() == 2
}

// Words in which the writer means an asterisk to be seen. The _ is where it goes.
fn words_with_asterisks() -> List<Text> {
  var words: List<Text> = ["(_)", "[_]", `"_"`, "'_'", "“_”", "‘_’", "<sh_t>"]
  words.extend(["f_k", "a_", "5_3", "e\u{301}_k", "sh\u{ad}_t", "می\u{200c}_م", "Doom!_,"])
  for symbol in "!?@#$%^&£€".chars { words.push("#{symbol}_%") }
  words
}

test "asterisks that belong to two different words are never paired up as emphasis" {
  first = each(words_with_asterisks())
  for second in words_with_asterisks() {
    for gap in gaps {
      for asterisks in ["*", "**", "***"] {
        expect parse("{first}{gap}{second}".replace("_", asterisks)) fails _
      }
    }
  }
}

test "emphasis that starts with a word may cover several" {
  before = each("", "so ", "so--", "so...", "(", `"`, "“", "¿", "<", "anti-", "l'", `\*`)
  for first in ["oh", "#$@!", "$5", "...", "♪", `"oh"`, "(oh)"] {
    for gap in gaps {
      expect parse("{before}**{first}{gap}no**").spans.last() == bold("{first}{gap}no")
    }
  }
}

test "emphasis that starts inside a word may take in the punctuation that ends it" {
  ending = each("...", "--", "—", "…?!", "--!", `..."`)
  expect parse("N**ooo{ending}** *Not that*").spans
    == [plain("N"), bold("ooo{ending}"), plain(" "), italic("Not that")]
}

test "other punctuation doesn't" {
  expect parse("yes{each("-", ".", "..", ".-.", "'", "’", ",", "/")}no").word_count() == 1
}

table Style | asterisks: Str | is_bold: Bool | is_italic: Bool {
  plain     | ""             | false         | false
  italic    | "*"            | false         | true
  bold      | "**"           | true          | false
  both      | "***"          | true          | true
}

test "each word keeps the style that it was typed in" (styles: List<Style>) {
  read = parse(styles.map(style => "{style.asterisks}oh{style.asterisks}").join(" "))
  expect read.word_count() == styles.size

  var found = List<(Bool, Bool)>()
  for span in read.spans {
    for _ in span.text.words() { found.push((span.is_bold, span.is_italic)) }
  }

  expect found == styles.map(style => (style.is_bold, style.is_italic))
}

table Piece | typed: Str | lettered: Str {
  letter    | "é"        | "é"
  space     | " "        | " "
  asterisk  | "*"        | ""
  escaped   | `\*`       | "*"
  backslash | `\\`       | `\`
}

test "text that's accepted loses nothing but its marks" (pieces: List<Piece>) {
  read = parse(pieces.map(piece => piece.typed).join("")) catch _ { return }
  expect read.spans.map(span => span.text).join("") == pieces.map(piece => piece.lettered).join("")
}

// Cuts the text at its separators, and counts the pieces that have a letter or a digit.
fn model_word_count(text: Str) -> Int {
  var spaced: Text = text
  for separator in ["--", "...", "–", "—", "…", "\u{a0}"] {
    spaced = spaced.replace(separator, " ")
  }

  spaced.split(' ').list().count(piece => piece.contains("é") or piece.contains("7"))
}

test "every short text has as many words as cutting it up gives" {
  pieces = ["é", "7", " ", "\u{a0}", "-", "--", ".", "..", "–", "—", "…", "!"]
  first = each(pieces)
  for middle in every_sequence(pieces, 3) {
    text = "{first}{middle.join("")}é"
    expect parse(text).word_count() == model_word_count(text)
  }
}
