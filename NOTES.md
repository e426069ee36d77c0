# Notes
## Rules that must always hold
1. My panels stay in the order I wrote them, and none is lost or repeated.
2. Each balloon stays with its panel, and keeps its words, its emphasis and its type.
3. Every reveal opens a left-hand page and every spread has facing pages, or I'm told.
4. No page has more panels or spoken words than my limits allow. If one panel has too many words by
   itself, I'm told.
5. Description never counts toward the dialogue limit.
6. I'm not told of more conflicts than the best page breaks would have. With `--pages`, those are the
   best at the plan's length.
7. Of the plans with the same conflicts, I never get a longer one than I need, unless `--pages` asks
   for it.
8. If an asterisk inside a word is taken for emphasis, I'm told.
9. A warning never changes my pages, my documents or the exit code.
10. I get exactly the pages that I ask for whenever any page breaks allow it. Otherwise I'm told, with
    the nearest count that's possible.
11. Every scene opens a page.
12. Each footnote mark reaches the letterer as an asterisk, where I typed it.
13. A footnote mark never changes a word count or my pages.
14. A run never replaces a script, or a file that has text and doesn't begin as a document does.
15. Following the hints to add a panel leaves fewer conflicts, or they say that it won't.

## Other rules
These are the ones that neither SPEC.md nor README.md gives.

### Reading a script
- A script is UTF-8. An unknown mark, an unclear asterisk, an empty balloon, a control character, a
  soft line break (U+2028 or U+2029) or text before the first panel is an error. Errors are listed
  together.
- A line's first word is the letters that it begins with. So `SCENE2` and `SCENE:` begin a scene, and
  `SCENES` and `(SCENE 2)` don't. A number after `PANEL` is ignored.
- Description, a balloon or `TITLE:` between a scene's line and its first panel is an error at its own
  line. A scene with no panel is an error at the scene's line. So is a scene's line that's indented
  under a balloon, which then begins no scene.
- An indented line doesn't continue a balloon after a blank line, or if it begins with `@` or `//`.
  One that's further in with tabs of eight columns, but not of four, is an error at its own line, even
  after a `\`. Invisible characters in an indent, such as a byte order mark or a mark of direction,
  take no room and are dropped with it.
- Where a name would end at a colon directly between two digits, 0 to 9, a later colon doesn't end it
  either. So a line with `@` is an error, and one without gets no warning for a missing `@`.
- Description keeps its lines, without their indents or the blank ones, and comes before its panel's
  balloons. Its asterisks aren't emphasis.
- A line that starts with `\*` or `\\` keeps that backslash, even in description, since in a balloon
  it's an escape.

### Asterisks
- An asterisk that isn't a footnote mark is unclear if it's never closed, doesn't touch the words that
  it stresses, stands alone in quotes or brackets, or starts emphasis inside a word that doesn't end
  in that word. It's inside a word if it follows a letter, a digit or one of `!?@#$%^&£€`, so write
  `**$5 million**`, and not `$**5 million**`. Such emphasis may take in a dash or an ellipsis that
  ends its word.
- An asterisk isn't a footnote mark if it's directly after `\\` or `\*`, or if all of its balloon's
  asterisks read as emphasis, even with a warning. If a caption's one mark could be either its first
  asterisk or its last, it's the one that leaves no emphasis inside a word, so `*Paris*.*` ends in a
  mark. If both or neither do, that's an error.

### Warnings
- A line of description, or a balloon's later line, gets at most one warning, which is the first of
  these that applies.
  1. It looks like a heading. Its words before the first colon or `(` include panel, panels, page,
     pages, big, splash, spread or reveal, and any others are double, full, and, or English numbers
     from one to ninety-nine. With no words there, as in `(big reveal)`, the rest has to have only
     panel, page, big, splash, spread or reveal. Case doesn't matter, and whatever isn't a letter
     separates words. A line also looks like one if its first word is `Scene` or `scene`, and it has
     no other letter before its first colon, or before its end if it has none.
  2. It looks like a balloon without its `@`. Any number of pairs of parentheses may follow the name,
     even one inside another.
  3. It's description that's indented further than the `@` of the balloon before it, with only blank
     lines and comments between them.
- A balloon gets one warning, at the line of its `@`, if any of its emphasis starts inside a word, or
  ends directly before a letter or a digit. An accent or an invisible character in between doesn't
  count. That's where rule 8 stops: `**Mara**'s` gets none, and so nor does `*What the #$*%`.

### Pages, conflicts and hints
- A story that starts on an even page counts as following a page turn. It may end on either side.
- A spread is one panel, and takes two page numbers even if it can't face. Panels and balloons are
  numbered from 1 on each page or spread.
- A missed count comes after its panel's other conflicts. Its message and the hint about the count
  write the story's length as the plan's last line does: "1 page", "1,200 pages".
- The hint about the count comes first, at the first panel's line, if the plan without `--pages` has
  fewer conflicts of reveals and spreads. Without `--pages`, a panel that's hinted before a scene's
  first may go above or below the scene's line.

### Replacing files
- A document's first lines may end in LF or CR LF, and a file of only spaces or blank lines isn't
  empty. Only the first file that's in the way is named, and one that can't be read is kept, with
  exit code 3. The documents are replaced one after the other, so a run that's killed or exits with 3
  may leave one new and one old.
