# Reviews

## 2027-01-09, at f100fd4 (after `--example`)

No bug found.

### What was tried
- 1,600 puzzles with `--example`: 20 seeds for every size and number of rivers, with 0 and the largest among them. A separate program read each town from its sheet, and checked both of the key's divisions, their counts, the gray squares, their line and the feet. For 1,480 of them it also counted every division, and got the key's ways and level, and just one win for Purple. The other 120 are the largest towns, with one river or none.
- 36 requests for sets, against sets put together from single runs: the seeds, the refusals, how far a short search got, both HTML files, and running the foot's command again.
- The 15 cases in examples.jsonl, and the ticket's 6 with their gray squares.
- Odd and repeated options, odd folder names, links, six runs at once into one folder, and a save that fails partway. The files already there stayed whole.
- Sheets, a key and a page of answers in Chromium, with the longest seed and foot, and the printed page count of a set of 10. Nothing was tried on paper.
- The slow cases, four at a time: 40 riverless 7x7 towns took 116 seconds.

### For the owner to decide
1. **The gray district isn't always A, as the ticket asks.** This is the open question in NOTES.md. `--example --seed 4` shades B, since A is in the answer too, as in 78 of the first 200 default towns. Over all sizes, a quarter of the sheets shade a later letter, up to F. The key doesn't say which.
2. **A pupil who keeps the gray district can never solve the puzzle.** It's never in the answer, but the sheet says just that it's "only an example", which a pupil could take for a head start. With `--example --districts 3 --size 7 --rivers 3 --seed 5`, the line even ends "Purple wins it." The words are the ticket's. Should they say to draw over it?
3. **`--out` is refused if it goes through a link that's in the current folder and leads out of it.** After `ln -s ../elsewhere Desktop`, `--out Desktop/class` saves nothing, and exits 1 with "access is denied" and advice about package.stet that a teacher can't use. Naming the real folder works, and so does naming the link from another folder. README.md doesn't mention it.
4. **Riverless 3x5 towns all seem to have one answer.** With `--districts 3 --size 5 --rivers 0`, seeds 1 to 500 have the same three districts. A set of 2 is refused, but single runs give no warning, so a pupil who has solved one has solved them all. README.md says only that this size runs out "even sooner".
5. **Asking for a level that a large town lacks is a minute of silence.** `--districts 7 --size 7 --rivers 1 --level medium --seed 500000` failed after 58 seconds, and so did `easy`. README.md warns of it for `easy` alone.

## 2027-01-09, at 7438b19 (a second look at the same code)

No bug found. The five questions above are still open.

### What was tried
- **Old sheets (rule 9).** Five earlier versions were built, back to the first one finished. Each made 240 puzzles, of every size and number of rivers, and today's program ran the command at each foot. The towns and both divisions were the same. Without `--example`, the pages and three sets match the version before that option, byte for byte.
- **The pages as pixels.** Chromium drew the sheets, keys and answers of 475 puzzles, of every size and number of rivers. Houses, water and gray squares were read from the sheet's picture, and districts by filling the patches' colors. Every district was legal and had its winner's tint, and the pages agreed. A sheet and a key are still clear in grayscale.
- **Interrupted saves (rule 15).** 186 runs were killed, or given a full or failing disk, at each write, sync and rename of a set, both in an empty folder and over an older set. No page was cut short, no sheet lacked its key, and running again mended the folder. Also a folder, a pipe or a link in a page's place, and a deleted current folder.
- **Long searches.** 1,469 hard sets of 40 default towns, which cover the first million seeds, all filled. The longest run of skips was 195, of the 200 allowed. Also 12 sets of 40 for each of nine small sizes and each number of rivers.
- **Time and memory.** 4,000 random seeds of the largest towns all made a puzzle, in at most 85 MB. The slowest took 37 seconds (7x7, no river, seed 850641), and no other size or number of rivers took 5.
- README.md's table of levels is right in every cell.

### For the owner to decide
1. **Without `--seed`, the advice after a short set often fails.** `--districts 3 --size 5 --count 40` ends with, say, "Try --count 38". But the next run starts from another random seed, and following the advice fell short again in 15 of 40 tries. Should the message give the seed too?
2. **More sizes run out than README.md names.** Riverless 7x3 towns stop at 28 to 30 puzzles, so `--districts 7 --size 3 --rivers 0 --count 32 --seed 1` is refused. With two or three rivers, 3x5 towns stop at 34 to 39.
3. **A key prints small unless the teacher picks landscape.** With its default settings, Chromium puts the key's SVG on upright paper, at 70% of its size. Nothing is cut off. README.md doesn't say that the key lies sideways.
4. **Two of README.md's figures are hopeful.** About 1 default town in 17 is hard over the first million seeds, and it says 1 in 13, which fits the first 200. Of 1,200 riverless 7x7 towns, 67 took over 10 seconds on a busy machine, and it says 1 or 2 in 100.
