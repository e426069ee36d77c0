import ./parser

// The line that's given is the script's fifth.
fn warnings_for(line: Str) -> List<Remark> {
  text = "TITLE: Rain\nPANEL\n@Zoë: Hello.\n\n{line}"
  find(text, parser.parse(text))
}

test "a balloon without its @ gets a warning" {
  expect warnings_for(
    each("JON: Hi.", "ZOË (off): Hi.", "zoë: Hi.", "Caption: Later.", "sfx: krak")
  ) == [Remark { line: 5, message: no_at }]
}

test "a mark on a line of its own gets a warning" {
  expect warnings_for(each("REVEAL", "(big reveal)", "panel 2 spread", "PAGE 3", "Splash"))
    == [Remark { line: 5, message: no_panel }]
}

test "ordinary description, comments and escaped lines get none" {
  line = each(
    "A big splash.",
    "Two things: rain and mud.",
    "9:00",
    `\NOTE: rain`,
    "// JON: Hi.",
    "* * *",
  )
  expect warnings_for(line) == []
}
