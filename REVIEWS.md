# Reviews
## 2027-01-09, of aa3af6f
No bug found. The cases for the owner, below, are all ones that NOTES.md allows.

### What was tried, on the built program
- 4,000 random stories with scenes, small limits and `--pages`, against trying every division. The
  pages, the number of conflicts and the exit code all agreed. In the 2,160 with hints to add a panel,
  following them cleared every reveal and spread in a run without `--pages`.
- About 12,500 balloons that mix footnote marks with emphasis, against the same with `\*`. The only
  differences were in captions, of the kinds in cases 2 and 6.
- Text that resembles a heading, a balloon, a comment or HTML; odd spaces, invisible characters and
  line ends; a script that's empty, cut short or given twice; the plan and a document as the script.
- Each option at its edges, and `--out` through links and `..`, and onto a pipe, a folder and the
  script. No document was torn by 100 kills or by 100 pairs of runs at once.
- Large inputs. 200,000 panels took 1 s, and 20,000 with `--pages 1000 --space 1000` took 6 s and 1.3 GB.

### For the owner to decide, worst first
1. **A draft with a mistake in it can be overwritten, if it has a document's name.** Let
   `artist-script.txt` be your own script, with one heading mistyped as `PANEL splsh`. Then
   `pageturn other.txt --out .` replaces it, says nothing and exits with 0. Without the typo, the run
   is refused. README.md said "never a script", and now gives this limit. Should a run replace only
   what looks like an earlier document?
2. **Two footnote marks in one balloon can vanish into italics, with no warning.**
   `@CAPTION: *See issue 3.*` is the open question in NOTES.md. There's also
   `@MARA: Not since "Paris.*" Or Rome.*`, where the writer forgot the first mark's `\`. It isn't
   refused: HTML has neither asterisk, and `" Or Rome.` is italic. And `@CAPTION: *See "*Keeper*".*`
   loses both marks and has all but the title in italic, though that one gets a warning.
3. **Some slips lose dialogue or a reveal, with no warning.** Each of these lines becomes description:
   - `panel 2, reveal: The door opens.`, so two panels become one, and the reveal isn't planned for.
   - `MARA (O.S.) (CONT'D): Run.`, which is never lettered. With one pair of parentheses, it's warned of.
   - `PAGE TWO`, which is left in the artist's script, though `PAGE 2` is warned of.

   And `@MARA Meet me at 3:00.`, without its colon, letters `00.` for a speaker `MARA Meet me at 3`.
4. **Two runs at once into one folder can leave a document from each, and both exit with 0.** That
   happened in 12 of 100 tries with two different scripts. The artist and the letterer then have
   different books. NOTES.md names a mixed pair only for a run that's killed or exits with 3.
5. **A curse can still lose its asterisks, with no warning,** if no letter follows the last one. HTML
   has none for `@A: F-*-*-K`, `@A: *What the f*'n hell` or `@A: *What the #$*%`.
6. **A caption with an italic opening and a mark at its end can be refused,** if punctuation is on
   both sides of the italic's last asterisk. `@CAPTION: *S.H.I.E.L.D.*, Paris.*` gets "this emphasis
   is never closed", though the same text is accepted as speech. Writing the mark as `\*` mends it.

## 2027-01-09, of 8e57c27
No bug found. This review looked where the one above didn't, and its six cases still stand.

### What was tried, on the built program
- 3,000 stories of 15 to 110 panels, each without `--pages` and at six counts, against a separate
  planner. The page breaks agreed, ties included, and so did the plan's numbers, the conflicts' lines
  and the hint about the count. Following every hint to add a panel but the first always left a
  conflict.
- 30,000 scripts of mixed lines, indents and line ends, against a separate reader. About 18,400 were
  rightly refused, at the right lines. For the rest, the warnings agreed, as did the panels, scenes,
  description and numbered balloons of all four documents.
- Every character that a script may hold, in a scene, a speaker, a note, description and a balloon.
  Each reached the artist's script unchanged, in text and in HTML. Also about 100 odd balloons by hand.
- Other spellings of the options, file names that aren't UTF-8, a script from a named pipe, closed
  standard streams, file modes, hard links, and running out of file size or of open files.
- Large inputs of other shapes, such as 300,000 speakers, notes, errors or conflicts, long runs of
  accents and a 20 MB line. None took over about 2 s.

### For the owner to decide, worst first
Neither README.md nor NOTES.md rules these out. Cases 7 to 11 exit with 0, and give no warning.

7. **Description can begin a panel or a scene.** If `Mara, from the same angle as in` wraps onto a
   line `Panel 3.`, the story gains a panel, and the balloons below move into it. A panel's last line
   `SCENE OF THE CRIME tape blocks the door.` forces a page break, and leaves its panel for the next page.
8. **A balloon's next line can be dropped or split off.** Indented under a balloon, `// do not open` is
   a comment, and is never lettered. `@jon_k at 9:00 tonight.` becomes a balloon for `jon_k at 9`.
   `PANEL` in the same place is refused as unclear. Should these be too?
9. **Private text or description can be lettered.** `@MARA: Run. // she did it` sends the comment to
   the letterer. And under an `@` indented by four spaces, description indented by a tab joins the
   balloon and counts as spoken, though the two line up in an editor whose tabs are four wide.
10. **More slips lose a line or a mark,** as in case 3. `Jon: Run.` isn't lettered or warned of unless
    Jon has an `@` somewhere else. `DOUBLE-PAGE SPREAD` or `Reveal: the killer.` under a `PANEL` line
    leaves an ordinary panel.
11. **The HTML gives Hebrew and Arabic no direction.** So a balloon's closing punctuation, and a footnote
    mark after it, are laid out on the right, where the reader begins. For `@A: שלום!*`, that was
    checked with FriBidi, and not in a browser. The characters themselves are in the right order.
12. **With `--pages`, a hint to add a panel may not help.** `PANEL`, `PANEL splash`, `PANEL reveal`
    with `--pages 3` gets one. Follow it, and the reveal is still a conflict.
13. **A sound effect can count as speech.** `@SFX 2: KRAK BOOM` and `@DOOR (sfx; loud): KRAK BOOM`
    each have two spoken words, so they can cost a page or cause a conflict.

## What the owner decided
The ticket "Keep my drafts, and tell me when a line is misread" had cases 1, 3 and 12 mended, with the
tab in case 9 and the headings in case 10. The other cases stay as they are. README.md gives the limits
in cases 4 and 11, and for `Jon: Run.` in case 10.
