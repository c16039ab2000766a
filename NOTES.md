# Notes

## Rules that must always hold
1. Every household lies in exactly one district, and all districts are the same size.
2. Every district is in one piece, and crosses a river only at a bridge.
3. A tied district counts for neither party.
4. The party that wins the puzzle really has fewer households.
5. Exactly one division lets that party win most districts. It's the key's answer, and the only one that the sheet's words allow, and both pages give the same number to win.
6. In the key's other division, the larger party wins most districts.
7. The sheet and the key show the town that was solved. Its stated counts, ways and level are true, and its level is the one asked for.
8. A sheet shows no part of the answer, and its words give no hint at it. Nor does it show the ways or the level.
9. A sheet's gray squares are one legal district of the town, and the counts and result in its line about them are true. The next line tells the pupil to leave it.
10. The command at the foot of a page makes the same town in every later version, since that's how a printed sheet gets its key. On a page of answers, it makes the same set.
11. A puzzle is the same however it's asked for. Its sheet and key are the same alone or in a set, and its town, its divisions and the choice of its seed are the same with or without `--example`.
12. No two sheets in a set have the same answer.
13. A run never leaves a sheet without its key, or a set's sheets without their answers.
14. Running a command again with the seed and count that it advised, and its other options as they were, makes the set.

## Other rules

### Towns
- The map is a rectangle whose sides are the number of districts and their size, with the longer one across.
- Purple gets one household more than the fewest that could win, unless it would then no longer be smaller.
- The first river runs from top to bottom, and the others flow into it from the sides.
- The divisions that are compared for the key's second one are the first that the search finds.

### Pages
- Every sheet with a river says that a river may run through a district, whether or not its answer needs that, right after the rule on bridges. A sheet with no river has neither rule.
- An example's two lines have no bullets, and the map moves down if they need the room.
- Both of the key's headings give the number to win. When the district size is even, and only then, the key also says that a tie counts for neither party, and that beating Gold with fewer districts isn't enough.
- A sheet and a key have the town's name in their top right corner.
- A page of answers is upright, with two towns across and three down, read row by row.
- A set's files ask the browser for no margins, so that it prints no header with the file's name. If the margins are set wider, each page shrinks to fit.
- Text stays 0.6 inch from a page's sides and top, and 0.4 inch from its bottom.

### The command
- A size that no smaller party can win is refused as such, whatever the level.
- The program gives up on a seed after 1,000 maps.
- Without `--count`, a search that falls short says "found only 0 of 1 puzzles".
- Saving a puzzle or a set again replaces its own files, and never another's. If a save fails, the files before it stay.
