# Notes

## Open questions
- Does "wins most of them" mean more than half of all the districts, or only more than the other party wins? They differ when districts are tied. The program takes more than half, so 3 won, 2 lost and 1 tied doesn't meet the goal. The sheet prints the number to win.

## Rules that must always hold
1. Every household lies in exactly one district, and all districts are the same size.
2. Every district is in one piece, and crosses a river only at a bridge.
3. A tied district counts for neither party.
4. Exactly one division lets the smaller party win most districts, and it's the one in the key.
5. The party that wins the puzzle really has fewer households.
6. In the key's other division, the larger party wins most districts.
7. The sheet and the key show the town that was solved, and the key's counts are right.
