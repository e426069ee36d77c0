test "an asterisk at the end of a balloon is read as if it had a backslash" {
  words = each("Not since Paris.", "KRAK", "<Run!>", "*Paris*.", "**Paris**.", "é", "#$@!", "(")
  expect parse("{words}*") == dialogue.parse(words + `\*`)
  expect not parse("{words}*").has_emphasis_in_word
}

test "an asterisk that closes italics at the end of a balloon isn't a mark" {
  text = each("*Run!*", "Not *now*", "***No***", "*a **b** c*", "f*ck*", `*a\\*`)
  expect parse(text) == dialogue.parse(text)
}

test "a mark anywhere else needs its backslash, and so does a double one" {
  expect parse(each("*", "Rome. *", "Rome.\u{a0}*", "Rome.* Yes", "Rome.*)")) fails _
  expect parse(each("Rome.**", "Rome.***", "**Rome***", `Rome.\**`, `Rome.\\*`)) fails _
}

test "a mark doesn't hide a mistake in the rest of its balloon, or get the blame for it" {
  expect parse("**Not since Paris.*") fails :unclosed
  expect parse("5 * 3.*") fails :stray
  expect parse("f**k this s**t*") fails :mid_word
  expect parse("m*therf*cker*").has_emphasis_in_word
}
