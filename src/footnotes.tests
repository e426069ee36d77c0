fn in_any(text: Str) -> Dialogue { parse(text, is_caption: each(false, true)) }
fn in_caption(text: Str) -> Dialogue { parse(text, is_caption: true) }

test "an asterisk at the end of a balloon is read as if it had a backslash" {
  words = each("Not since Paris.", "KRAK", "<Run!>", "*Paris*.", "**Paris**.", "é", "#$@!", "(")
  expect in_any("{words}*") == dialogue.parse(words + `\*`)
  expect not in_any("{words}*").has_emphasis_in_word
}

test "an asterisk that closes italics at the end of a balloon isn't a mark" {
  text = each("*Run!*", "Not *now*", "***No***", "*a **b** c*", "f*ck*", `*a\\*`)
  expect in_any(text) == dialogue.parse(text)
}

test "a mark anywhere else needs its backslash, and so does a double one" {
  expect in_any(each("*", "Rome. *", "Rome.\u{a0}*", "Rome.* Yes", "Rome.*)")) fails _
  expect in_any(each("Rome.**", "Rome.***", "**Rome***", `Rome.\**`, `Rome.\\*`)) fails _
}

test "a mark doesn't hide a mistake in the rest of its balloon, or get the blame for it" {
  expect in_any("**Not since Paris.*") fails :unclosed
  expect in_any("5 * 3.*") fails :stray
  expect in_any("f**k this s**t*") fails :mid_word
  expect in_any("m*therf*cker*").has_emphasis_in_word
}

test "an asterisk at the start of a caption is read as if it had a backslash" {
  words = each("See issue 3.", "See *Keeper* #3.", "See *Keeper*", "See (**3**)", "é", `\*`)
  expect in_caption("*{words}") == dialogue.parse(`\*` + words)
  expect not in_caption("*{words}").has_emphasis_in_word
  expect parse("*{words}", is_caption: false) fails _
}

test "an asterisk that opens italics at the start of a caption isn't a mark" {
  text = each("*Meanwhile...*", "*Keeper* was late.", "*A* or *B*", "*I said **no***", "*Sh*t.")
  expect in_caption(text) == dialogue.parse(text)
}

test "a caption's first asterisk needs its backslash if it's double, or before a space" {
  expect in_caption(each("* See", "*\u{a0}See", "**See", "***See", "(*See", "See *3")) fails _
}

test "a caption may have a mark at each end, if they don't read as italics" {
  expect in_caption("*See *Keeper* #3.*").as_typed == `\*See *Keeper* #3.\*`
}

test "a mark that could be at either end is where it leaves whole words in italic" {
  expect in_caption("*Paris*.*").as_typed == `*Paris*.\*`
  expect in_caption("*Ed.--*Keeper*").as_typed == `\*Ed.--*Keeper*`
  expect in_caption(each("*Holy sh*t.*", "*Wait...*--no*")) fails :unclosed
}

test "a caption's mistake is the same with a mark or italics before it" {
  start = each("*See", "*Oh*")
  expect in_caption("{start} *Keeper #3.") fails :unclosed
  expect in_caption("{start} 5 * 3") fails :stray
  expect in_caption("{start} f**k this s**t") fails :mid_word
}
