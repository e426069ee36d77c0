# pageturn

pageturn is a command for comics writers. It divides a script into pages, so that every surprise
comes just after a page turn and every two-page spread is on facing pages. If no page breaks can do
that, it tells you where the trouble is. It also writes a script for the artist and a numbered list
of balloons for the letterer.

## A first run

This script is in `examples/door.txt`. Each `PANEL` line begins a panel, each `@` begins a balloon,
and a panel's other lines describe its picture. The last panel is a spread, and is also a reveal,
which readers mustn't see early.

```
TITLE: The Door

PANEL big
A cellar door, at the foot of the stairs.
@MARA (whisper): Is **anyone** there?

PANEL
She turns the handle.
@SFX: KREEE

PANEL spread reveal
An ocean, indoors.
@CAPTION: She *knew* better.
```

Build the program, and run it on that script:

```
stet build -o pageturn
./pageturn examples/door.txt --out issue-1
```

It prints the plan, which has a row for each page and a box for each panel. `Line` is where the page
begins in your script, and `Words` counts its spoken words. Here the reveal starts on page 2, so the
reader has to turn page 1 to see it.

```
Page  Side    Line  Words  Panels
   1  right      3      3  [big] [ ]
 2-3  facing    11      3  [spread reveal]

3 pages, 3 panels, 0 conflicts
```

It also writes `artist-script.txt` and `lettering-list.txt` in the folder `issue-1`. This is the
first page of the lettering list, and the artist's script has the same with the descriptions added.

```
PAGE 1 (right): 2 panels, 3 words
=================================

Panel 1 (big)
    1. MARA (whisper): Is **anyone** there?

Panel 2
    2. SFX: KREEE
```

There's a longer script to try in `examples/keeper.txt`.

## Options

| Option | Default | What it does |
|-|-|-|
| `--out FOLDER` | | Writes the two documents there. Without it, the plan is only printed. |
| `--html` | | Writes `.html` documents, with real bold and italic in place of asterisks. |
| `--space N` | 6 | Sets how many normal panels fill a page, up to 1,000. |
| `--words N` | 150 | Sets the most spoken words on a page, up to a billion. A spread may have twice as many. |
| `--first-page N` | 1 | Sets the story's first page, up to a billion. Odd pages are on the right, so 2 starts on the left. |
| `--pages N` | | Makes the story take exactly N pages, from 1 to 1,000. A spread counts as two. |

Give `-` as the script to read standard input.

The exit code is 0 for a clean plan and 1 for conflicts. It's 2 for a script or an option that can't
be read, or a file that's in the way. It's 3 if output couldn't be written, or a file that it would
replace couldn't be checked. Errors, warnings, conflicts and hints go to standard error. If that
can't be written, they're lost, and the exit code stays the same.

## Writing a script

- **A title** is optional, and goes on a `TITLE:` line before the first panel.
- **Panels** begin with `PANEL` or `Panel`. Add `big` for half a page, `splash` for a whole one or
  `spread` for two, and `reveal` for a panel that mustn't be seen early. A line that only looks like
  a heading, such as `panel 2, reveal: The door opens.`, `DOUBLE-PAGE SPREAD` or `PAGE TWO`, is
  description, and gets a warning.
- **Scenes** begin with `SCENE`, in capitals, and the rest of the line is free text, as in
  `SCENE 1: The cellar`. The next panel always opens a page, on either side, and only blank lines and
  comments may come before it. The line is shown at the end of that page's row in the plan, and in the
  artist's script. Scenes are optional, and `Scene 2` is ordinary text, which gets a warning.
- **Balloons** begin with `@`, as in `@MARA (whisper, off): Over here.` In parentheses goes a type
  (`speech`, `thought`, `whisper`, `shout`, `radio`, `song`, `caption` or `sfx`), and any notes for
  the letterer. `@CAPTION:` and `@SFX:` need no speaker. A colon between two digits never ends a name,
  so `@MARA Meet me at 3:00.` is an error, and `@GUARD 2: 9:00 sharp.` needs its space.
- **A long balloon** goes on in lines that are indented further than its `@`. Tabs may be four or
  eight columns wide in your editor, so those lines have to be further in both ways. One tab under
  four spaces is an error.
- **Description** is any ordinary line. Leave a blank line between a balloon and any description
  after it. If that description is indented further than the `@`, you're warned that it won't be
  lettered.
- **A forgotten `@`** gets a warning, as in `MARA (O.S.) (CONT'D): Run.` With the `@`, those notes have
  to be in one pair of parentheses, or the line is an error. For the warning, the name has to be in
  capitals, or be `caption`, `sfx` or a speaker who has an `@` somewhere else. So if Jon has none,
  `Jon: Run.` is description, with no warning.
- **Emphasis** in a balloon is `*italic*`, `**bold**` or `***both***`. Write `\*` for an asterisk,
  since the two in `m*therf*cker` would be read as italic. Emphasis inside a word gets a warning,
  even where you mean it, as in `un**believ**able`.
- **A footnote mark** is a single asterisk at the very end of any balloon, or the very start of a
  caption, with no space between it and the text. It's lettered just as `\*` is, and marks needn't
  come in pairs:

      @MARA: Not since Paris.*
      @CAPTION: *See *Keeper* #3.

  A mark anywhere else still needs its `\`, and so does a double one. Asterisks that read as emphasis
  stay emphasis, so `@CAPTION: *Meanwhile...*` is italic, and `@CAPTION: *See issue 3.*` has no marks.
- **A comment** begins with `//` and takes a whole line, which nobody else sees. After other text,
  `//` is ordinary text, and is lettered.
- **Spoken words** are those in balloons and captions, but not in sound effects. Spaces, dashes (`--`,
  `–`, `—`) and ellipses separate words, and a word needs a letter or a digit. A sentence without
  spaces is one word, so `--words` hardly limits Chinese, Japanese or Thai.
- **Right-to-left text** keeps its characters in order, but the HTML gives it no direction. So in
  Hebrew or Arabic, closing punctuation and a footnote mark after it may be shown on the wrong side.
- **A `\` at the start of a line** makes it ordinary text, even if it goes on with `Panel`, `SCENE`
  or `@`. It also silences a warning about that line.

## How the pages are chosen

Panels may share a page within `--space` and `--words`, and no page is left blank. A normal
panel takes 1 of the space. A big one takes half, rounded down, but at least 2 and at most the page.
A splash or a spread shares with nothing.

A reveal or a spread that doesn't open a left-hand page is a conflict. The planner looks first for the
fewest of those, and will stretch a scene over another page to avoid one. After that it prefers, in
order, fewer split spreads, later conflicts, fewer pages, and evenly shared room, which means the
least sum of the squares of each page's spare room. A tie goes to the plan with fuller pages first.

When no page breaks will do, it says so, and hints where another panel would help:

    $ printf 'PANEL\nPANEL reveal\nPANEL reveal\n' | ./pageturn - > /dev/null
    -:3: conflict: this reveal is panel 2 of page 2, so no page turn hides it
    -:3: hint: add a panel just before this one, to make room for a page turn

A panel that has too many words by itself is a conflict too. The documents are still written, with
each conflict marked at its panel.

## Meeting a page count

`--pages` comes before everything that the planner prefers, even the fewest conflicts. The limits
still hold, every scene still opens a page, and no page is blank. If no page breaks give that many
pages, you get the nearest count that's possible, and one conflict:

    $ printf 'SCENE 1: Dock\nPANEL\nPANEL\nSCENE 2: Roof\nPANEL\n' | ./pageturn - --pages 4
    Page  Side   Line  Words  Panels
       1  right     2      0  [ ]  SCENE 1: Dock
       2  left      3      0  [ ]
       3  right     5      0  [ ]!  SCENE 2: Roof

    3 pages, 3 panels, 1 conflict
    -:5: conflict: the story fills at most 3 pages, but --pages is 4

A story that's too short is marked at its last panel, and one that's too long at its first panel
that's wholly or partly beyond the count. If the count spoils a reveal or a spread, a hint says how
many pages the story takes without it.

The hints to add a panel are at the same lines as without `--pages`. The planner tries them all
together, with a normal, wordless panel directly above each of those lines, and below any scene's
line. Unless the plan's last line would then count fewer conflicts, of any kind, each of them ends
", though that won't help at this page count".

A book of 500 pages and 2,500 panels takes under a second, at any `--space`. Far more panels on a
page cost more: 60,000 on 1,000 pages, with `--space 1000`, took about a minute and 4 GB.
Trying the hints plans the story a second time, so such a run can take twice as long. If they add so
many panels that the story doubles, it can be more: with `--pages 1000 --space 1000`, 10,000 reveals
in a row took 6 s and not 2, and 600 took 1 s and not 0.1.

## What a run replaces

A file with a document's name is replaced only if it's empty, or begins as that format's documents
do. In text, that's any line and then the whole `In balloons:` line. In HTML, it's `<!doctype html>`
and then `<meta charset="utf-8">`. Any other file stops the run, and so does the script that you
named, or any script that reads without errors. The run then writes neither document, prints no plan,
names the file and exits with 2. Another program could still change a file or a link just after this
check.

**A document that you've edited is still replaced,** if it still begins that way, so keep your edits
under another name.

A run never removes the other format's documents, so `--html` leaves any earlier `.txt` ones as they
were, and the other way round.

Two runs at once into one folder can leave a document from each, and both may exit with 0. Each
document is whole, but the two may not match, so let one run finish first.

## What's proved

The proofs begin once the script has been read into panels and balloons, and end before the results
become the text or HTML that you see. In between, they cover every input, in any run that finishes
and has enough memory. `stet prove` checks them.

- Every panel appears once, in order, with its own balloons, and no page is empty or skipped. Panels
  that share a page are within both limits, a splash or a spread is alone, and every scene opens a page.
- With `--pages`, the story takes that many if any page breaks allow it, or else the nearest number.
- A panel is marked with a conflict exactly when it has one. A missed count is marked once, with the
  story's true length.
- No other page breaks that keep the limits and the scenes have fewer conflicts of reveals and
  spreads, or are better by the other preferences. With `--pages`, that's among those of the same length.
- Spoken words are counted as described above, so description and sound effects never count.
- An accepted balloon keeps all its text and emphasis, and its italics are closed. One without
  asterisks is never refused for its emphasis. Emphasis that starts or ends directly between two
  visible letters or digits gets a warning.
- A balloon's only asterisk is a footnote mark if it's in a mark's place. No asterisk anywhere else is
  taken for one, and nor is any in a balloon whose asterisks all read as emphasis. A mark stays an
  asterisk, where you typed it, and doesn't change the word count.
- Both documents are made from a list of every page and panel in order, with each panel's conflicts
  and balloons, which are numbered from 1 on each page.
- The pages and the hints come from your script and options. A run saves nothing but those pages'
  documents, and nothing for a script that it refuses. The rule for replacing files is checked on
  every run, and no save skips that check.
- A run that exits with 0 or 1, other than for `--help`, has printed the plan, saved any documents that
  you asked for, and listed each conflict at its panel's line and the warnings in line order. It's 0
  exactly when there's no conflict. Once the options are accepted, 2 and 3 have only the causes above.

## What's only tested

`stet test --scripts` runs the tests. Many of them put random scripts through the command, and compare
its plan, conflicts and documents with a model.

- Reading the script is only tested. That covers panels, scenes, description, a balloon's lines,
  speaker and type, the line numbers, and what's refused, such as bold that's never closed.
- So is showing the results: the plan as it's printed, the lists of conflicts and warnings, and each
  balloon and line of description in the text or the HTML.
- Tests check that a footnote mark is found among other asterisks, gets no warning, and leaves the
  plan as it was.
- They check the other warnings, including emphasis next to a symbol or an accent, the line that each
  warning names, and that none is given without cause.
- They check what the hints say, where they point, and that adding those panels helps just when they
  don't say otherwise.
- They check the tie between plans, against every division of short stories, and the options' defaults
  and ranges.
- They check the documents' names, that a later run knows them by how they begin, that a file in the
  way is named, and that each is whole after a kill, a power loss, a failing disk or two runs at once.
