# Reviews

## 2027-01-09, at f100fd4 (after `--example`)

No bug found.

### What was tried
- 1,600 puzzles with `--example`: 20 seeds for every size and number of rivers, with 0 and the largest among them. A separate program read each town from its sheet, and checked both of the key's divisions, their counts, the gray squares, their line and the feet. For 1,480 of them it also counted every division, and got the key's ways and level, and just one win for Purple. The other 120 are the largest towns, with one river or none.
- 36 requests for sets, against sets put together from single runs: the seeds, the refusals, how far a short search got, both HTML files, and running the foot's command again.
- The 15 cases in examples.jsonl, and the ticket's 6 with their gray squares.
- Odd and repeated options, odd folder names, links, six runs at once into one folder, and a save that fails partway. The files already there stayed whole.
- Sheets, a key and a page of answers in Chromium, with the longest seed and foot, and the printed page count of a set of 10. Nothing was tried on paper.
- The slow cases, four at a time: 40 riverless 7x7 towns took 116 seconds.

### For the owner to decide
1. **The gray district isn't always A, as the ticket asks.** This is the open question in NOTES.md. `--example --seed 4` shades B, since A is in the answer too, as in 78 of the first 200 default towns. Over all sizes, a quarter of the sheets shade a later letter, up to F. The key doesn't say which.
2. **A pupil who keeps the gray district can never solve the puzzle.** It's never in the answer, but the sheet says just that it's "only an example", which a pupil could take for a head start. With `--example --districts 3 --size 7 --rivers 3 --seed 5`, the line even ends "Purple wins it." The words are the ticket's. Should they say to draw over it?
3. **`--out` is refused if it goes through a link that's in the current folder and leads out of it.** After `ln -s ../elsewhere Desktop`, `--out Desktop/class` saves nothing, and exits 1 with "access is denied" and advice about package.stet that a teacher can't use. Naming the real folder works, and so does naming the link from another folder. README.md doesn't mention it.
4. **Riverless 3x5 towns all seem to have one answer.** With `--districts 3 --size 5 --rivers 0`, seeds 1 to 500 have the same three districts. A set of 2 is refused, but single runs give no warning, so a pupil who has solved one has solved them all. README.md says only that this size runs out "even sooner".
5. **Asking for a level that a large town lacks is a minute of silence.** `--districts 7 --size 7 --rivers 1 --level medium --seed 500000` failed after 58 seconds, and so did `easy`. README.md warns of it for `easy` alone.
