import ./model
import ./samples
import ./shape { Shape }

// Each byte of these numbers is a column of a town that is three lots square.
fn puzzle_with(purple: u64, gold: u64) -> Puzzle? {
  town = Town { shape: Shape { districts: 3, district_size: 3 }, rivers: [] }
  Puzzle.of(Catalog(town), Households { purple, gold })
}

// P G P
// G G G
// P G P
test "a town that Purple wins in two ways, by rows or by columns, is refused" {
  expect puzzle_with(0x05_00_05, 0x02_07_02) is none
}

// P G G
// P P P
// G G G
test "a town that Purple wins in one way is a puzzle" {
  puzzle = puzzle_with(0x02_02_03, 0x05_05_04) else panic("refused")
  expect puzzle.answer == [0x00_01_03, 0x04_04_04, 0x03_02_00]
  expect puzzle.households.seats(:gold, puzzle.opposite) == 2
}

test "a town that Purple can't win is refused" { expect puzzle_with(0x01, 0x07_07_06) is none }
test "a town with an empty lot is refused" { expect puzzle_with(0x02_02_03, 0x05_05_00) is none }

test "the example is the second division's first district that isn't in the answer" {
  (districts, district_size, rivers, seed, shared) =
    each((5, 5, 2, 1, 0), (5, 5, 2, 4, 1), (5, 5, 2, 13, 2), (3, 3, 0, 1, 1), (7, 3, 3, 41, 5))
  puzzle = samples.make(districts, district_size, rivers, u64(seed))
  expect puzzle.opposite[..shared].all(district => puzzle.answer.has(district))
  expect puzzle.example() == puzzle.opposite[shared]
}

test "the example is a legal district, and no part of the answer" {
  set_time_limit(120s)
  puzzle = samples.each_puzzle()
  homes = model.homes_in(puzzle.example())
  expect homes.size == puzzle.town.shape.district_size and model.is_connected(puzzle.town, homes)
  expect homes.all(home => model.all_homes(puzzle.town).has(home))
  expect not puzzle.answer.map(model.homes_in).has(homes)
}
