// Chooses the puzzles that the tests try.
import ./maker { Recipe }
import ./puzzle { Puzzle }
import ./rivers { RiverCount }
import ./shape { Shape, Side }

pub fn recipe(districts: Side, district_size: Side, rivers: RiverCount, seed: u64) -> Recipe {
  Recipe { shape: Shape { districts, district_size }, rivers, seed }
}

pub fn make(districts: Side, district_size: Side, rivers: RiverCount, seed: u64) -> Puzzle {
  maker.make(recipe(districts, district_size, rivers, seed))
}

// Every shape that has a puzzle is tried with rivers. Large towns with none are slow to make, so
// just the default shape and one with ties are tried with each number of rivers.
pub fn each_puzzle() -> Puzzle {
  var recipes = List<Recipe>()
  for districts in 3..=7 {
    for district_size in 3..=7 {
      if (districts, district_size) is (5, 5) | (7, 4) {
        for rivers in 0..=3 {
          for seed in 1..=3 {
            recipes.push(recipe(districts, district_size, rivers, u64(seed)))
          }
        }
      } else if (Shape { districts, district_size }).minority_size() is not none {
        recipes.push(recipe(districts, district_size, rivers: 3, seed: 1))
      }
    }
  }

  maker.make(each(recipes))
}

// The key's divisions seldom have a tie, so these come from all of the town's districts.
pub fn district_of_each_result(puzzle: Puzzle) -> List<u64> {
  districts = puzzle.town.possible_districts()
  found = districts.group_by(district => puzzle.households.winner(district)).values()
  expect found.size == if puzzle.town.shape.allows_ties() { 3 } else { 2 }
  found.map(group => group[0])
}
