// Which files a run may replace with its documents.
import server/scenarios { CommandResult, read_file, run_command, write_file }
import ./command { one_panel_plan, refused, saved, story, story_plan, with_tool }

// These are written out, and not taken from the code, since writers already have such documents.
const legend = `In balloons: *italic*, **bold**, ***both***. \* is an asterisk, and \\ a backslash.`
const doctype = "<!doctype html>"
const charset = `<meta charset="utf-8">`

fn refused_for_script(path: Str) -> CommandResult {
  refused("pageturn: a document would replace a script. Choose another --out, or move {path}\n")
}

fn refused_for_other_text(path: Str) -> CommandResult {
  refused(
    "pageturn: a document would replace a file that doesn't begin as one. "
      + "Choose another --out, or move {path}\n"
  )
}

test "a document never replaces the script" with scenarios {
  with_tool(() => {
    write_file("lettering-list.txt", story)
    expect run_command("lettering-list.txt -o .") == refused_for_script("./lettering-list.txt")
    expect saved("lettering-list.txt") == story and read_file("artist-script.txt") is none

    write_file("artist-script.html", story)
    expect run_command("artist-script.html -o . --html").exit_code == 2
    expect saved("artist-script.html") == story
  })
}

test "a document doesn't replace a script that came through standard input" with scenarios {
  with_tool(() => {
    write_file("artist-script.txt", story)
    expect run_command("- -o .", input: story) == refused_for_script("./artist-script.txt")
    expect saved("artist-script.txt") == story
  })
}

test "no document replaces a script, even one that's only part of the input" with scenarios {
  with_tool(() => {
    path = "out/{each("artist-script", "lettering-list")}.{each("txt", "html")}"
    write_file(path, story)
    option = if path.ends_with("html") { "--html" } else { "" }
    expect run_command("- -o out {option}", input: story + "\nPANEL").exit_code == 2
    expect saved(path) == story
  })
}

test "a script is refused as one, though it begins as a document does" with scenarios {
  with_tool(() => {
    write_file("o/lettering-list.txt", "PANEL\n{legend}\n")
    expect run_command("- --out o", input: "PANEL\n") == refused_for_script("o/lettering-list.txt")
    expect saved("o/lettering-list.txt") == "PANEL\n{legend}\n"
    expect read_file("o/artist-script.txt") is none
  })
}

test "a draft with a mistake in it is never replaced, and is named" with scenarios {
  with_tool(() => {
    draft = "PANEL splsh\nMy only draft.\n"
    write_file("s.txt", "PANEL\n")
    write_file("o/lettering-list.txt", draft)
    expect run_command("s.txt --out o") == refused_for_other_text("o/lettering-list.txt")
    expect saved("o/lettering-list.txt") == draft and read_file("o/artist-script.txt") is none
  })
}

test "a web page doesn't replace a file that begins as a text document does" with scenarios {
  with_tool(() => {
    earlier = "Old: Artist's script\n{legend}\n"
    write_file("o/artist-script.html", earlier)
    expect run_command("- --html --out o", input: "PANEL\n")
      == refused_for_other_text("o/artist-script.html")
    expect saved("o/artist-script.html") == earlier and read_file("o/lettering-list.html") is none
  })
}

test "an earlier document and an empty file are replaced" with scenarios {
  with_tool(() => {
    write_file("s.txt", "PANEL\n")
    write_file(
      "o/artist-script.txt",
      "Old: Artist's script\n{legend}\n\n\nPAGE 1 (right): 1 panel, 0 words\n{"=".repeat(32)}\n\nPanel 1\n",
    )
    write_file("o/lettering-list.txt", "")
    expect run_command("s.txt --out o") == CommandResult { stdout: one_panel_plan(0) }
    expect saved("o/artist-script.txt").starts_with("Artist's script\n")
    expect saved("o/lettering-list.txt").starts_with("Lettering list\n")
  })
}

test "a file is replaced just when it's empty or begins as its format's documents do"
    with scenarios {
  with_tool(() => {
    // The last of each is the format whose documents begin that way.
    (text, format) = each(
      ("\n{legend}", "txt"),
      ("\u{feff}Mine\r\n{legend}\r\nMy edits.\r\n", "txt"),
      ("{doctype}\n{charset}", "html"),
      ("{doctype}\r\n{charset}\r\nMy edits.\r\n", "html"),
      ("\n", ""),
      ("{legend}\n", ""),
      ("Mine\n\n{legend}\n", ""),
      ("Mine\n{legend} Or so.\n", ""),
      ("Mine\nIn balloons: nothing yet.\n", ""),
      ("PANEL\n{legend}\n", ""),  // It's a script too.
      ("{doctype}\n<p>Mine\n", ""),
      ("Mine\n{charset}\n", ""),
      ("{doctype}\n{charset}<p>Mine\n", ""),
    )
    (name, other) = each(("artist-script", "lettering-list"), ("lettering-list", "artist-script"))
    (option, extension) = each(("", "txt"), ("--html", "html"))
    path = "out/{name}.{extension}"
    write_file(path, text)
    result = run_command("story -o out {option}")
    if format == extension {
      expect result == CommandResult { stdout: story_plan } and saved(path).contains("PAGE 1")
    } else {
      expect result.exit_code == 2 and result.stdout == "" and result.stderr.ends_with("{path}\n")
      expect saved(path) == text and read_file("out/{other}.{extension}") is none
    }
  })
}

test "a draft in another encoding is kept, and a document in one is replaced" with scenarios {
  with_tool(() => {
    (start, exit_code) = each(("PANEL\n@ZO", 2), ("Mine\n{legend}\nZO", 0))
    var latin_1 = copy start.bytes
    latin_1.push(0xcb)
    write_file("out/artist-script.txt", latin_1)
    expect run_command("story -o out").exit_code == exit_code
    expect (scenarios.read_file_bytes("out/artist-script.txt") == latin_1) == (exit_code == 2)
  })
}

test "earlier documents are replaced, whatever their title looks like" with scenarios {
  with_tool(() => {
    title = each("PANEL", "Panel 1", "SCENE", "TITLE: x", "// x", "@A", `\`)
    command = "- -o out {each("", "--html")}"
    for _ in 0..2 {
      expect run_command(command, input: "TITLE: {title}\nPANEL\n\\PANEL").exit_code == 0
    }
  })
}

test "a run leaves the other format's documents alone" with scenarios {
  with_tool(() => {
    (first, second, extension) = each(("", "--html", "txt"), ("--html", "", "html"))
    paths = ["out/artist-script.{extension}", "out/lettering-list.{extension}"]
    expect run_command("story -o out {first}").exit_code == 0
    earlier = paths.map(path => saved(path))
    expect run_command("- -o out {second}", input: "PANEL").exit_code == 0
    expect paths.map(path => saved(path)) == earlier
  })
}
