import ./model
import ./request { Count }
import ./rivers { RiverCount }
import ./samples
import ./shape { Side }

fn square(side: Side, rivers: RiverCount, seed: u64, level: Level?, count: Count) -> Request {
  Request { start: samples.recipe(side, side, rivers, seed), level, count }
}

fn seeds_of(request: Request) -> List<u64> { choose(request).map(entry => entry.recipe.seed) }

fn expect_taken(request: Request, expected: [(Int, Int)]) {
  expect choose(request).map(entry => (Int(entry.recipe.seed), entry.puzzle.ways))
    == expected.map(((seed, count)) => (seed, Ways.exactly(count)))
}

// A printed page of answers names its set by the request, so if the seeds that these tests pin
// change, mend the code.
test "a seed is skipped if its answer is taken, even with other households and rivers" {
  expect_taken(square(5, 2, 310, none, 6), [
    (310, 8),
    (311, 15),
    (312, 6),
    (313, 11),
    (314, 18),
    (316, 10),
  ])

  (first, repeat) =
    (choose(square(5, 2, 310, none, 1))[0].puzzle, choose(square(5, 2, 315, none, 1))[0].puzzle)
  expect first.answer == repeat.answer
  expect first.households != repeat.households and first.town != repeat.town
}

test "a seed is skipped if its level isn't the one asked for" {
  expect_taken(square(5, 2, 7, :easy, 1), [(13, 9)])
  expect_taken(square(5, 2, 27, :medium, 3), [(27, 31), (28, 10), (30, 33)])
  expect_taken(square(5, 2, 222, :hard, 2), [(222, 50), (227, 61)])
}

test "a seed is skipped if it makes no puzzle" {
  expect_taken(square(3, 3, 89760, none, 2), [(89760, 2), (89762, 2)])
}

test "answers are compared as printed, and a small town runs out of them" {
  expect_taken(square(3, 0, 1, none, 8), [1, 2, 3, 4, 6, 7, 9, 24].map(seed => (seed, 10)))
  expect choose(square(3, 0, 1, none, 9)) fails TooFew { found: 8, stop: :too_many_skips }
}

// With one river, no town from 381 to 917 is easy.
test "the search goes on after 199 skips in a row, and stops after 200" {
  set_time_limit(120s)
  expect seeds_of(square(5, 1, 719, :easy, 1)) == [918]
  expect choose(square(5, 1, 718, :easy, 1)) fails TooFew { found: 0, stop: :too_many_skips }
}

test "skips that aren't in a row don't add up" {
  set_time_limit(120s)
  seeds = seeds_of(square(5, 2, 1, :hard, 20))
  expect seeds.size == 20 and seeds[19] > 220
}

test "the largest seed is tried, and nothing after it" {
  largest = u64.max_value()
  expect seeds_of(square(5, 2, largest - 1, none, 2)) == [largest - 1, largest]
  expect choose(square(5, 2, largest - 1, none, 3)) fails TooFew { found: 2, stop: :no_more_seeds }
}

test "a riverless town is refused any level but its own" {
  ((side, own), level) = (each((3, Level.medium), (5, Level.hard)), each(Level.all))
  request = square(side, 0, 1, level, 1)
  if level == own {
    expect seeds_of(request) == [1]
  } else {
    expect choose(request) fails OnlyLevel { level: own }
  }
}

test "a size that no smaller party can win is refused as that, whatever the level" {
  expect choose(square(4, each(0, 2), 1, each(Level.all), 1)) fails :minority_cannot_win
}

// This follows README.md's rules for skipping a seed, with the ways counted and the answers
// compared by the slow model.
test "it takes the seeds that the model takes" (seed: u32, level: Level?) {
  set_time_limit(120s)
  start = samples.recipe(5, 3, rivers: 1, seed: seed)
  var expected = List<Entry>(), answers = List<Set<List<model.Home>>>(), skips = 0
  var recipe = start
  while expected.size < 5 and skips < 200 {
    puzzle = maker.make(recipe)
    count = model.divisions(puzzle.town, model.all_homes(puzzle.town)).size
    its_level: Level = if count >= 50 { :hard } else if count <= 9 { :easy } else { :medium }
    answer = Set.of(puzzle.answer.map(model.homes_in))
    skips += 1
    if (level else its_level) == its_level and not answers.has(answer) {
      expected.push(Entry { recipe, puzzle })
      answers.push(answer)
      skips = 0
    }

    recipe.seed += 1
  }

  request = Request { start, level, count: 5 }
  if expected.size == 5 {
    expect choose(request) == expected
  } else {
    expect choose(request) fails TooFew { found: expected.size, stop: :too_many_skips }
  }
}
