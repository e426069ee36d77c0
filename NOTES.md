# Notes
## Rules that must always hold
1. My panels stay in the order I wrote them, and none is lost or repeated.
2. Each balloon stays with its panel, and keeps its words, its emphasis and its type.
3. Every reveal opens a left-hand page and every spread has facing pages, or I'm told.
4. No page has more panels or spoken words than my limits allow. If one panel has too many words by
   itself, I'm told.
5. Description never counts toward the dialogue limit.
6. I'm not told of more conflicts than the best page breaks would have. With `--pages`, those are the
   best at the plan's length.
7. Of the plans with the same conflicts, I never get a longer one than I need, unless `--pages` asks
   for it.
8. If an asterisk inside a word is taken for emphasis, I'm told.
9. A warning never changes my pages, my documents or the exit code.
10. I get exactly the pages that I ask for whenever any page breaks allow it. Otherwise I'm told, with
    the nearest count that's possible.
11. Every scene opens a page.
12. Each footnote mark reaches the letterer as an asterisk, where I typed it.
13. A footnote mark never changes a word count or my pages.
14. A run never replaces a file that has text and doesn't begin as a document does.
15. Following the hints to add a panel leaves fewer conflicts, or they say that it won't.

## Other rules
- The fewest conflicts come first, even if that splits a spread. Among plans with equally few, the
  planner prefers, in order: fewer split spreads, later conflicts, fewer pages, spare room shared
  evenly, and fuller pages first. Evenly shared means the least sum of the squares of each page's
  spare room.
- `--pages` comes before all of those preferences, which then choose among the plans of its length,
  or of the nearest length that any plan has. A scene opens a page even if that causes a conflict or
  misses the count.
- A missed count is one conflict, after its panel's others. If the story is too long, it's at the
  first panel that lies wholly or partly beyond the count, and if it's too short, at the last panel.
- If the plan without `--pages` has fewer conflicts of reveals and spreads, the first hint says so, at
  the first panel's line. Which lines get a hint to add a panel doesn't depend on `--pages`.
- Those messages write the story's length as the plan's last line does: "1 page", "1,200 pages".
- Where a hint points at a scene's first panel, the new panel may go above or below the scene's line.
  With `--pages`, what the hint says of the count is for a panel below it.
- The planner never adds a blank page.
- A script with a conflict still gets its documents, with each conflict marked at its panel.
- Captions count as spoken words, and sound effects don't.
- A big panel takes half of `--space`, rounded down, but at least 2 and at most the page.
- A spread is one panel. A spread that can't face still takes two page numbers.
- A story that starts on an even page counts as following a page turn. It may end on either side.
- `--space` and `--pages` go up to 1,000, and `--words` and `--first-page` to a billion.
- Spaces, dashes (`--`, `–`, `—`) and ellipses separate words, and a word needs a letter or a digit.
  So "well-oiled" is one word, and so is a whole sentence in a language that has no spaces.
- Panels and balloons are numbered from 1 on each page or spread. A number after `PANEL` is ignored.
- A line's first word is the letters that it begins with. So `SCENE2` and `SCENE:` begin a scene, and
  `SCENES` and `(SCENE 2)` don't.
- Description, a balloon or `TITLE:` between a scene's line and its first panel is an error at its own
  line. A scene with no panel is an error at the scene's line. So is a scene's line that's indented
  under a balloon, which then begins no scene.
- Anything in a balloon's parentheses that isn't a type is passed on as a note.
- A line continues a balloon if it's indented further than the `@`, with no blank line between, and
  doesn't begin with `@` or `//`. A tab reaches the next eighth column. Invisible characters in an
  indent, such as a byte order mark or a mark of direction, take no room and are dropped with it.
- A line that would continue a balloon, but wouldn't if a tab reached the next fourth column, is an
  error at its own line, even after a `\`.
- Description keeps its lines, without their indents or the blank ones, and comes before its panel's
  balloons. Its asterisks aren't emphasis.
- A line that starts with `\*` or `\\` keeps that backslash, since in a balloon it's an escape. So
  does a line of description.
- A script is UTF-8. An unknown mark, an unclear asterisk, an empty balloon, a control character, a
  soft line break (U+2028 or U+2029) or text before the first panel is an error. Errors are listed
  together, and nothing is written.
- An asterisk that isn't a footnote mark is unclear if it's never closed, doesn't touch the words that
  it stresses, stands alone in quotes or brackets, or starts emphasis inside a word that doesn't end
  in that word. It's inside a word if it follows a letter, a digit or one of `!?@#$%^&£€`, so write
  `**$5 million**`, and not `$**5 million**`. Such emphasis may take in a dash or an ellipsis that
  ends its word.
- A balloon whose asterisks all read as emphasis has no footnote mark, even if it gets a warning. So
  `@CAPTION: *Meanwhile...*` and `@MARA: *Run!*` are italic.
- If a caption's one footnote mark could be either its first asterisk or its last, it's the one that
  leaves no emphasis inside a word, so `*Paris*.*` ends in a mark. If both or neither do, that's an
  error.
- An asterisk directly after `\\` or `\*` isn't a footnote mark, since it has a `\` before it or an
  asterisk beside it.
- Text that looks like a balloon without its `@` (`NAME:` in capitals, or a known speaker), or like a
  heading, gets a warning, even in a balloon's later lines. If it looks like both, it's a heading.
- For that warning, any number of pairs of parentheses may follow the name, even one inside another.
  A line with `@` may have only one pair, so `@MARA (O.S.) (CONT'D): Run.` is an error.
- Where a name would end at a colon directly between two digits, 0 to 9, a line with `@` is an error,
  even if another colon follows. A line without one gets no warning for a missing `@`.
- A line looks like a heading if its words before the first colon or `(` include panel, panels, page,
  pages, big, splash, spread or reveal, and any others are double, full, and, or English numbers from
  one to ninety-nine. Case doesn't matter, and whatever isn't a letter separates words.
- So does a line whose words are all among panel, page, big, splash, spread and reveal, such as
  `(REVEAL)`. And so does one whose first word is `Scene` or `scene`, if it has no other letter before
  its first colon, or before its end if it has none.
- A balloon gets one warning, at the line of its `@`, if any of its emphasis starts inside a word, or
  ends directly before a letter or a digit. An accent or an invisible character in between doesn't
  count. That's where rule 8 stops: `**Mara**'s` gets none, and so nor does `*What the #$*%`.
- A line of description gets a warning that it won't be lettered if it's indented further than the
  `@` of the balloon before it, with only blank lines and comments between them. A `\` at the start of
  its text silences that, and a line that gets another warning keeps only that one.
- Warnings come in line order, on every run that prints its plan.
- Each document is replaced whole, one after the other, so a run that's killed or exits with 3 may
  leave one new and one old.
- A run never removes the other format's documents.
- A document never replaces the script that was named, or any file that reads as a script without
  errors, even if it begins as a document does. That exits with 2, and only the first file that's in
  the way is named. An earlier document that can't be read isn't replaced, and exits with 3.
- A file has to begin as the documents of its own format do, with lines that end in LF or CR LF. One
  that has only spaces or blank lines isn't empty.
