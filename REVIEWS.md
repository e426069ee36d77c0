# Reviews
## 2027-01-09, of aa3af6f
No bug found. The cases for the owner, below, are all ones that NOTES.md allows.

### What was tried, on the built program
- 4,000 random stories with scenes, small limits and `--pages`, against trying every division. The
  pages, the number of conflicts and the exit code all agreed. In the 2,160 with hints to add a panel,
  following them cleared every reveal and spread in a run without `--pages`.
- About 12,500 balloons that mix footnote marks with emphasis, against the same with `\*`. The only
  differences were in captions, of the kinds in cases 2 and 6.
- Text that resembles a heading, a balloon, a comment or HTML; odd spaces, invisible characters and
  line ends; a script that's empty, cut short or given twice; the plan and a document as the script.
- Each option at its edges, and `--out` through links and `..`, and onto a pipe, a folder and the
  script. No document was torn by 100 kills or by 100 pairs of runs at once.
- Large inputs. 200,000 panels took 1 s, and 20,000 with `--pages 1000 --space 1000` took 6 s and 1.3 GB.

### For the owner to decide, worst first
1. **A draft with a mistake in it can be overwritten, if it has a document's name.** Let
   `artist-script.txt` be your own script, with one heading mistyped as `PANEL splsh`. Then
   `pageturn other.txt --out .` replaces it, says nothing and exits with 0. Without the typo, the run
   is refused. README.md said "never a script", and now gives this limit. Should a run replace only
   what looks like an earlier document?
2. **Two footnote marks in one balloon can vanish into italics, with no warning.**
   `@CAPTION: *See issue 3.*` is the open question in NOTES.md. There's also
   `@MARA: Not since "Paris.*" Or Rome.*`, where the writer forgot the first mark's `\`. It isn't
   refused: HTML has neither asterisk, and `" Or Rome.` is italic. And `@CAPTION: *See "*Keeper*".*`
   loses both marks and has all but the title in italic, though that one gets a warning.
3. **Some slips lose dialogue or a reveal, with no warning.** Each of these lines becomes description:
   - `panel 2, reveal: The door opens.`, so two panels become one, and the reveal isn't planned for.
   - `MARA (O.S.) (CONT'D): Run.`, which is never lettered. With one pair of parentheses, it's warned of.
   - `PAGE TWO`, which is left in the artist's script, though `PAGE 2` is warned of.

   And `@MARA Meet me at 3:00.`, without its colon, letters `00.` for a speaker `MARA Meet me at 3`.
4. **Two runs at once into one folder can leave a document from each, and both exit with 0.** That
   happened in 12 of 100 tries with two different scripts. The artist and the letterer then have
   different books. NOTES.md names a mixed pair only for a run that's killed or exits with 3.
5. **A curse can still lose its asterisks, with no warning,** if no letter follows the last one. HTML
   has none for `@A: F-*-*-K`, `@A: *What the f*'n hell` or `@A: *What the #$*%`.
6. **A caption with an italic opening and a mark at its end can be refused,** if punctuation is on
   both sides of the italic's last asterisk. `@CAPTION: *S.H.I.E.L.D.*, Paris.*` gets "this emphasis
   is never closed", though the same text is accepted as speech. Writing the mark as `\*` mends it.
