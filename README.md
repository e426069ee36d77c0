# pageturn

Divides a comic script into pages, so that every reveal opens a left-hand page and every spread has
facing pages. It writes an artist's script and a numbered lettering list.

    stet build -o pageturn
    ./pageturn examples/keeper.txt --out issue-1

That prints the plan, and writes `artist-script.txt` and `lettering-list.txt` in `issue-1`. Without
`--out` it only prints the plan.

    Page  Side    Line  Words  Panels
       1  right      3     16  [big]
       2  left       8     15  [ ] [ ] [ ]
       3  right     22     11  [ ] [ ] [ ]
       4  left      34     11  [splash reveal]
       5  right     39      2  [ ] [ ] [ ]
     6-7  facing    50     12  [spread reveal]
       8  left      55      2  [ ]

    8 pages, 13 panels, 0 conflicts

| Option | Default | |
|-|-|-|
| `--space N` | 6 | How many normal panels fill a page |
| `--words N` | 150 | The most spoken words on a page. A spread may have twice as many |
| `--first-page N` | 1 | The story's first page. Odd pages are on the right, so 2 starts on the left |
| `--pages N` | | Make the story take exactly N pages, from 1 to 1,000. A spread counts as two |
| `--html` | | Write `.html` documents, with real bold and italic in place of asterisks |

Give `-` as the script to read standard input.

## What a run replaces

A file with a document's name is replaced only if it's empty, or begins as these documents do. In
text, that's any line and then the whole `In balloons:` line. In HTML, it's `<!doctype html>` and then
`<meta charset="utf-8">`. Any other file, and any script that reads without errors, stops the run. It
then writes neither document, prints no plan, names the file and exits with 2.

**A document that you've edited is still replaced,** if it still begins that way, so keep your edits
under another name.

A run never removes the other format's documents, so `--html` leaves any earlier `.txt` ones as they
were, and the other way round.

Two runs at once into one folder can leave a document from each, and both may exit with 0. Each
document is whole, but the two may not match, so let one run finish first.

## Writing a script

    TITLE: The Door
    // A comment, which nobody else sees.

    SCENE 1: The cellar
    PANEL big
    A cellar door. Any ordinary line is description.
    @MARA (whisper, off): Is **anyone** there? A long balloon
      goes on in an indented line.
    @SFX: KREEE

    PANEL spread reveal
    An ocean, indoors.
    @CAPTION: She *knew* better.

- **Panels** begin with `PANEL` or `Panel`. Add `big` for half a page, `splash` for a whole one or
  `spread` for two, and `reveal` for a panel that mustn't be seen early. A line that only looks like
  a heading, such as `panel 2, reveal: The door opens.`, `DOUBLE-PAGE SPREAD` or `PAGE TWO`, is
  description, and gets a warning.
- **Scenes** begin with `SCENE`, in capitals, and the rest of the line is free text. The next panel
  always opens a page, on either side, and only blank lines and comments may come before it. The line
  is shown at the end of that page's row in the plan, and in the artist's script. Scenes are optional,
  and `Scene 2` is ordinary text, which gets a warning.
- **Balloons** begin with `@`. In parentheses goes a type (`speech`, `thought`, `whisper`, `shout`,
  `radio`, `song`, `caption` or `sfx`), and any notes for the letterer. `@CAPTION:` and `@SFX:` need
  no speaker. Leave a blank line between a balloon and any description after it. If that
  description is indented further than the `@`, you're warned that it won't be lettered. A colon
  between two digits never ends a name, so `@MARA Meet me at 3:00.` is an error, and
  `@GUARD 2: 9:00 sharp.` needs its space.
- **Tabs** may be four or eight columns wide in your editor, so a balloon's next line has to be further
  in than its `@` both ways. One tab under four spaces is an error.
- **A forgotten `@`** gets a warning, as in `MARA (O.S.) (CONT'D): Run.` With the `@`, put those notes
  in one pair of parentheses. The name has to be in capitals, or be `caption`, `sfx` or a speaker who
  has an `@` somewhere else. So if Jon has none, `Jon: Run.` is description, with no warning.
- **Emphasis** in a balloon is `*italic*`, `**bold**` or `***both***`. Write `\*` for an asterisk,
  since the two in `m*therf*cker` would be read as italic. Emphasis inside a word gets a warning,
  even where you mean it, as in `un**believ**able`.
- **A footnote mark** is a single asterisk at the very end of any balloon, or the very start of a
  caption, with no space between it and the text. It's lettered just as `\*` is, and marks needn't
  come in pairs:

      @MARA: Not since Paris.*
      @CAPTION: *See *Keeper* #3.

  A mark anywhere else still needs its `\`, and so does a double one. Asterisks that read as emphasis
  stay emphasis, so `@CAPTION: *Meanwhile...*` is italic.
- **A comment** takes a whole line. After other text, `//` is ordinary text, and is lettered.
- **Spoken words** are those in balloons and captions, but not in sound effects. A sentence without
  spaces is one word, so `--words` hardly limits Chinese, Japanese or Thai.
- **Right-to-left text** keeps its characters in order, but the HTML gives it no direction. So in
  Hebrew or Arabic, closing punctuation and a footnote mark after it may be shown on the wrong side.
- **A `\` at the start of a line** makes it ordinary text, even if it goes on with `Panel`, `SCENE`
  or `@`. It also silences a warning about that line.

## Fitting a page count

`--pages` comes before everything that the planner prefers, even the fewest conflicts. The limits
still hold, every scene still opens a page, and no page is blank. If no page breaks give that many
pages, you get the nearest count that's possible, and a conflict:

    $ printf 'SCENE 1: Dock\nPANEL\nPANEL\nSCENE 2: Roof\nPANEL\n' | ./pageturn - --pages 4
    Page  Side   Line  Words  Panels
       1  right     2      0  [ ]  SCENE 1: Dock
       2  left      3      0  [ ]
       3  right     5      0  [ ]!  SCENE 2: Roof

    3 pages, 3 panels, 1 conflict
    -:5: conflict: the story fills at most 3 pages, but --pages is 4

A story that's too long is marked at its first panel beyond the count. If the count spoils a reveal
or a spread, a hint says how many pages the story takes without it.

The hints to add a panel are at the same lines as without `--pages`. The planner tries them all
together, with a normal, wordless panel directly above each of those lines, and below any scene's
line. Unless the plan's last line would then count fewer conflicts, of any kind, each of them ends
", though that won't help at this page count".

A book of 500 pages and 2,500 panels takes under a second, at any `--space`. Far more panels on a
page cost more: 60,000 on 1,000 pages, with `--space 1000`, took about a minute and 4 GB.
Trying the hints plans the story a second time, so such a run can take twice as long. If they add so
many panels that the story doubles, it can be more: with `--pages 1000 --space 1000`, 10,000 reveals
in a row took 6 s and not 2, and 600 took 1 s and not 0.1.

## Conflicts

The planner stretches a scene over another page if that puts a reveal or a spread on the left. When
no page breaks will do, it says so, and where another panel would help:

    $ printf 'PANEL\nPANEL reveal\nPANEL reveal\n' | ./pageturn - > /dev/null
    -:3: conflict: this reveal is panel 2 of page 2, so no page turn hides it
    -:3: hint: add a panel just before this one, to make room for a page turn

A panel that has too many words by itself is a conflict too. The documents are still written, with
each conflict marked.

The exit code is 0 for a clean plan, 1 for conflicts, 2 for a script or an option that can't be
read or a file that's in the way, and 3 if output couldn't be written.

## What's proved, and what's tested

The proofs begin once the script has been read into panels and balloons, and end before the results
are turned into the text or HTML that you see. So reading and showing are only tested, for every rule
below. In between, the proofs cover every input, in any run that finishes and has enough memory.

Proved of the pages, for any panels and limits:
- Every panel appears once, in order, with its own balloons, and no page is empty or skipped.
- Panels that share a page are within both limits, and a splash or a spread shares with nothing. A
  normal panel takes 1 of the space. A big one takes half, rounded down, but at least 2 and at most
  the page.
- Every scene's first panel opens a page.
- With `--pages`, the story takes exactly that many if any page breaks allow it, and otherwise the
  nearest number that any do.
- A panel is marked as a conflict exactly when it's a reveal or a spread that doesn't open a
  left-hand page, or has too many words by itself, or is where the count is missed. A missed count
  is always marked, once, with the story's true length: at the first panel that's wholly or partly
  beyond the count, or at the last panel of a story that's too short.

Proved of the choice of pages. "Other page breaks" are those that keep the limits and open a page at
every scene, and with `--pages`, that also take as many pages as the plan does:
- No other page breaks have fewer conflicts of reveals and spreads than are marked.
- Of those with the same conflicts, none take fewer pages.
- No other page breaks are better by the planner's preferences. After the fewest conflicts, those are
  fewer split spreads, later conflicts, fewer pages, and then the least sum of the squares of each
  page's spare room.

Proved of the balloons:
- A panel's spoken words are the words of all its balloons and captions, and nothing else, so never
  its description or its sound effects. Spaces, dashes (`--`, `–`, `—`) and ellipses separate words,
  and a word needs a letter or a digit.
- A balloon that's accepted keeps all its text, in the bold or italic that you typed. Only the
  asterisks of emphasis and the `\` of an escape are taken out.
- Italics are always closed in a balloon that's accepted. For bold, that's only tested.
- A balloon without asterisks is never refused for its emphasis.
- A balloon's only asterisk is a footnote mark if it's at the end, or at a caption's start, as
  described above. Among other asterisks, finding a mark is only tested.
- No asterisk anywhere else is taken for a mark. Nor is any in a balloon whose asterisks all read as
  emphasis, so `@CAPTION: *See issue 3.*` has no marks.
- A mark that's found stays an asterisk, just where you typed it, and doesn't change the word count.
- If asterisks directly between two visible letters or digits are taken for emphasis, that balloon
  gets a warning.

Proved of the documents:
- Both are made from a list that has every page and panel in order. Under each panel are a mark for
  each of its conflicts and the text of its balloons, numbered from 1 on each page.

Proved of the command:
- It lays out the pages that you get once, from the script that you named and the options that you
  gave. The hints are worked out from those pages, and the same script and options.
- It saves nothing but the documents of those pages, and nothing at all for a script that it refuses.
- If it exits with 0 or 1, other than for `--help`, it has printed the plan, and saved both documents
  if there's an `--out`. The code is 0 exactly when no panel has a conflict, so a warning doesn't
  change it.
- Such a run also lists each conflict at its panel's line, and the warnings in line order. Printing
  those lists is only tested. If standard error can't be written, they're lost, and the exit code
  stays the same.
- Once the options are accepted, it exits with 2 only if the script can't be read or is refused, or
  a file that mustn't be replaced is in the way, and with 3 only if a file or the output fails.

Checked on every run:
- That neither document would replace the named script, any file that reads as a script without
  errors, or any file that has text and doesn't begin as a document does. It's proved that no save
  skips this check, but another program could still change a file or a link just after it.

Only tested, besides what's named above:
- Reading the script. That includes finding the panels, their marks and the scenes, telling
  description from dialogue, joining a balloon's lines, its speaker and type, the line numbers, and
  which scripts and asterisks are refused.
- Showing the results. That includes the page numbers, sides, word counts and conflicts as they're
  printed, and that each balloon, with its label and emphasis, and each line of description reaches
  the text or the HTML. Random scripts are run through the command, and their plan, conflicts and
  documents are compared with a model.
- That a footnote mark gets no warning, and that the plan is the same without the marks.
- That a tie between plans goes to the one with fuller pages first, which is compared with trying
  every division of short stories, at every count and with none.
- The documents' file names, the options' defaults and ranges, where the hints point, and the hint
  about the story without `--pages`.
- That following the hints to add a panel leaves fewer conflicts just when they don't say otherwise.
  Random scripts are run again with those panels added, at each count and with none.
- The rest of the warnings: the one for a second paragraph, those for a missing `@` or a misplaced
  heading, emphasis next to a symbol or an accent, the line that each names, and that none is given
  without cause.
- That the program's own documents begin as a later run expects, and that a file in the way is named.
- That each document is whole after a kill, a power loss, a failing disk or two runs at once.
