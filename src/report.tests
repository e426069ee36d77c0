// The plan and the remarks, as the command prints them.
import server/scenarios { run_command }
import ./command { Asked, run_drafts, saved, with_tool }
import ./drafts { Drafts }

test "a scene's line is shown as typed, in the plan and the artist's script" with scenarios {
  with_tool(() => {
    line = "SCENE  2:\t*Roof*\u{200f} <x>"
    expect run_command("- -o out", input: " {line} \nPANEL").stdout.lines()[1]
      == "   1  right     2      0  [ ]  {line}"
    expect saved("out/artist-script.txt").ends_with("=\n\n{line}\n\nPanel 1\n")
    expect not saved("out/lettering-list.txt").contains("SCENE")
  })
}

test "warnings, conflicts and hints are all told, however many there are" with scenarios {
  with_tool(() => {
    told = run_command("- --words 1", input: "PANEL reveal\nJON: Hi.\n@A: a b\n".repeat(200)).stderr
    expect told.count(": warning: ") == 200 and told.count("spoken words by itself") == 200
    expect told.count(": conflict: this reveal") == 100 and told.count(": hint: ") == 200
  })
}

test "a drawn script's plan keeps the limits that were asked for, and each conflict is told" (
  drawn: Drafts,
  asked: Asked,
) with scenarios {
  with_tool(() => {
    (result, pages) = run_drafts(drawn, asked)
    var rows: List<Text> = ["Page Side Line Words Panels"], told = List<Text>()
    for page in pages {
      expect page.panels.size == 1 or page.can_be_shared(asked.space, asked.words)

      var row = "{page.numbers()} {page.side()} {page.panels[0].line} {page.words()}"
      for at, panel in page.panels {
        conflicts = page.conflicts(at, asked.words)
        row.add(
          " [{panel.marks()}]{if conflicts.is_empty() { "" } else { "!" }}".replace("[]", "[ ]")
        )
        for conflict in conflicts { told.push("-:{panel.line}: conflict: {conflict}") }
      }

      if page.panels[0].scene is some(line) { row.add(" {line}") }
      rows.push(row)
    }

    page_count = drafts.length(pages)
    rows.push("")
    rows.push(
      "{page_count.with_noun("page")}, {drawn.size.with_noun("panel")}, {told.size.with_noun("conflict")}"
    )
    expect result.stdout.lines().map(row => row.words().list().join(" ")) == rows
    expect result.stderr.lines().filter(line => not line.contains(": hint: ")).map(line => "{line}")
      == told
    expect result.exit_code == if told.is_empty() { 0 } else { 1 }
  })
}
