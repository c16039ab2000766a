# Notes

## Rules that must always hold
1. Every household lies in exactly one district, and all districts are the same size.
2. Every district is in one piece, and crosses a river only at a bridge.
3. A tied district counts for neither party.
4. Exactly one division lets the smaller party win most districts, and it's the one in the key.
5. The party that wins the puzzle really has fewer households.
6. In the key's other division, the larger party wins most districts.
7. The sheet and the key show the town that was solved, and the key's counts are right.
8. The sheet shows no part of the answer, and its words give no hint at it.
9. The command at the foot of a page makes the same town in every later version, since that's how a printed sheet gets its key. On a page of answers, it makes the same set.
10. A pupil who follows the sheet's words finds exactly one answer, and it's the key's.
11. The key and the sheet give the same number to win.
12. No two sheets in a set have the same answer.
13. A puzzle's stated ways and level are true, and its level is the one asked for. A sheet shows neither.
14. A puzzle's sheet and key are the same whether it's made alone or in a set.
15. A run never leaves a sheet without its key, or a set's sheets without their answers.
16. A sheet's gray squares are one legal district of the town, and the counts and result in its line about them are true. The next line tells the pupil to leave it.
17. `--example` changes no town, no division and no choice of seeds.
18. Running a command again with the seed and count that it advised, and its other options as they were, makes the set.

## Other rules
- "Most" means more than half of all the districts, so 3 won, 2 lost and 1 tied doesn't meet the goal. Both of the key's headings give that number. When the district size is even, and only then, the key also says that a tie counts for neither party, and that beating Gold with fewer districts isn't enough.
- The map is a rectangle whose sides are the number of districts and their size, with the longer one across. "Small" is taken to mean at most 7 by 7.
- Purple gets one household more than the fewest that could win, unless it would then no longer be smaller.
- The first river runs from top to bottom, and the others flow into it from the sides. Each has a bridge for every three squares of its length, and at least one.
- A district may hold households that face each other across a river, if it joins them some other way. Every sheet with a river says so, whether or not its answer needs it, right after the rule on bridges. A sheet with no river has neither rule.
- The key's second division is the one nearest to proportional, and then the most compact, among the first 20,000 found that Gold wins.
- With `--example`, the gray lies under the houses, rivers and bridges. Its two lines come right after the rules, with no bullets, and the map moves down if it needs the room.
- Nothing shows outside a map's border, on any page.
- A sheet and a key have "Town" and the seed in their top right corner.
- A page of answers is upright, with two towns across and three down, read row by row. Its districts' letters are at least 7 points, even at 7 by 7.
- A set's files ask the browser for no margins, so that it prints no header with the file's name, which has the level. If the margins are set wider, each page shrinks to fit.
- Text stays 0.6 inch from a page's sides and top and 0.4 inch from its foot, and overlaps no map, table or other text.
- The program gives up on a seed after 1,000 maps.
- A search that falls short says "found only 0 of 1 puzzles" without `--count`. It advises a seed and a count only if it found some, and the seeds didn't run out.
- A size that no smaller party can win is refused as such, whatever the level.
- Saving a puzzle or a set again replaces its own files, and never another's. That's so with or without `--example`, which isn't in a file's name. If a save fails, the files before it stay.
