# Notes
## Open questions
- Are captions "spoken words"? Here they are, since they fill a page as balloons do. Sound effects
  aren't.
- May the planner add a blank page to move a reveal or a spread? Here it never does, since that
  changes the book. It spreads the panels over more pages if that helps, and otherwise reports the
  conflict.
- Should a script with a conflict still get its documents? Here it does, with each conflict marked
  at its panel, and the exit code says that there was one.

## Rules that must always hold
1. My panels stay in the order I wrote them, and none is lost or repeated.
2. Each balloon stays with its panel, and keeps its words, its emphasis and its type.
3. Every reveal opens a left-hand page and every spread has facing pages, or I'm told.
4. No page has more panels or spoken words than my limits allow. If one panel has too many words by
   itself, I'm told.
5. Description never counts toward the dialogue limit.
6. I'm not told of a conflict that other page breaks would have avoided.
