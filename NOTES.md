# Notes

## Rules that must always hold
1. Every household lies in exactly one district, and all districts are the same size.
2. Every district is in one piece, and crosses a river only at a bridge.
3. A tied district counts for neither party.
4. Exactly one division lets the smaller party win most districts, and it's the one in the key.
5. The party that wins the puzzle really has fewer households.
6. In the key's other division, the larger party wins most districts.
7. The sheet and the key show the town that was solved, and the key's counts are right.
8. The sheet shows no part of the answer, and its words give no hint at it.
9. The command at the foot of a page makes the same town in every later version, since that's how a printed sheet gets its key.
10. A pupil who follows the sheet's words finds exactly one answer, and it's the key's.
11. The key and the sheet give the same number to win.

## Other rules
- "Most" means more than half of all the districts, so 3 won, 2 lost and 1 tied doesn't meet the goal. Both of the key's headings give that number. When the district size is even, and only then, the key also says that a tie counts for neither party, and that beating Gold with fewer districts isn't enough.
- The map is a rectangle whose sides are the number of districts and their size, with the longer one across. "Small" is taken to mean at most 7 by 7.
- Purple gets one household more than the fewest that could win, unless it would then no longer be smaller.
- The first river runs from top to bottom, and the others flow into it from the sides. Each has a bridge for every three squares of its length, and at least one.
- A district may hold households that face each other across a river, if it joins them some other way. Every sheet with a river says so, whether or not its answer needs it, right after the rule on bridges. A sheet with no river has neither rule.
- The key's second division is the one nearest to proportional, and then the most compact, among the first 20,000 found that Gold wins.
- Nothing shows outside a map's border, on either page.
- Text stays 0.6 inch from a page's sides and top and 0.4 inch from its foot, and overlaps no map, table or other text.
- The program gives up on a seed after 1,000 maps.
- Saving a puzzle again replaces its own two files, and never another puzzle's.
