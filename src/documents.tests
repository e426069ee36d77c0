// What --out saves, in either format.
import tasks
import server/scenarios { CommandResult, run_command, write_file }
import ./command { Asked, document_paths, run_drafts, saved, story, story_plan, with_tool }
import ./drafts { Drafts }
import ./layout { Limits }
import ./parser

// A script's document, for each format's own tests to render.
pub fn composed(text: Str, audience: Audience) -> Document {
  compose(book.paginate(parser.parse(text), Limits { space: 4, words: 12 }, 1), audience)
}

test "--out writes both documents, with the same balloon numbers" with scenarios {
  with_tool(() => {
    expect run_command("story --out issue/1") == CommandResult { stdout: story_plan }
    artist = saved("issue/1/artist-script.txt")
    lettering = saved("issue/1/lettering-list.txt")
    expect artist.contains("A cellar door.") and not lettering.contains("A cellar door.")
    for text in [artist, lettering] { expect text.contains("    3. CAPTION: She *knew* better.\n") }
  })
}

test "--html writes web pages, and needs a folder" with scenarios {
  with_tool(() => {
    expect run_command("story --html -o out") == CommandResult { stdout: story_plan }
    for name in ["out/artist-script.html", "out/lettering-list.html"] {
      expect saved(name).contains("Is <b>anyone</b> there?")
    }

    result = run_command("story --html")
    expect result.exit_code == 2 and result.stderr.contains("--html needs --out")
  })
}

test "a drawn script's documents have all that was typed, as text and as HTML" (
  drawn: Drafts,
  asked: Asked,
) with scenarios {
  with_tool(() => {
    for (option, extension) in [("", "txt"), ("--html", "html")] {
      (_, pages) = run_drafts(drawn, asked, "-o out {option}")
      for name in ["artist-script", "lettering-list"] {
        lines = saved("out/{name}.{extension}")
          .lines()
          .map(line => "{line.trim()}")
          .filter(line => not line.trim_chars("=").is_empty())
        first = lines.find_where(line => line.contains("PAGE")) else panic("there's a page")
        expect lines[first..]
          == drafts.document_lines(pages, asked.words, name == "artist-script", extension == "html")
      }
    }
  })
}

test "a conflict still gets documents, and a mistake leaves the old ones alone" with scenarios {
  with_tool(() => {
    expect run_command("- -o out", input: "PANEL reveal").exit_code == 1
    before = saved("out/artist-script.txt")
    expect before.contains("CONFLICT")
    expect run_command("- -o out", input: "PANEL revael").exit_code == 2
    expect saved("out/artist-script.txt") == before
  })
}

test "a document that can't be saved exits with 3" with scenarios {
  with_tool(() => {
    expect run_command("story -o story").exit_code == 3
    write_file("out/lettering-list.txt/other", "")
    result = run_command("story -o out")
    expect result.exit_code == 3 and result.stderr.contains("lettering-list.txt")
  })
}

test "whatever fails, each document is whole, and exit code 0 means that both are new"
    with scenarios {
  with_tool(() => {
    expect run_command("story -o out").exit_code == 0
    new = document_paths.map(path => saved(path))
    expect run_command("- -o out", input: "PANEL").exit_code == 0
    earlier = document_paths.map(path => saved(path))

    exit_code = simulate(() => run_command("story -o out").exit_code)
    for at, path in document_paths {
      expect saved(path) == new[at] or (exit_code != 0 and saved(path) == earlier[at])
    }

    expect saved("story") == story
  })
}

test "two runs at once leave each document whole" with scenarios {
  with_tool(() => {
    write_file("short", "PANEL")
    commands = ["story -o out", "short -o out"]
    var alone = List<Text>()
    for command in commands {
      _ = run_command(command)
      alone.append(document_paths.map(path => saved(path)))
    }

    codes = simulate(only: [], () => tasks.map_index(2, at => run_command(commands[at]).exit_code))
    expect codes == [0, 0]
    for at, path in document_paths { expect [alone[at], alone[at + 2]].has(saved(path)) }
  })
}
