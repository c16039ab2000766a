import ./model { Home }
import ./samples

// The gap between Purple's shares of the districts and of the households, over a common
// denominator, and then the length of the districts' outlines.
fn unfairness_of(purple: [Home], division: [List<Home>]) -> (Int, Int) {
  households = division.sum(district => district.size)
  gap = model.seats(purple, division) * households - purple.size * division.size
  (gap.abs(), division.sum(district => model.outline(district)))
}

test "by the model, a puzzle has one answer, the fairest opposite and its stated ways" {
  (districts, district_size) = each((3, 3), (3, 5), (5, 3), (6, 3), (3, 6), (5, 4))
  made = make(samples.recipe(districts, district_size, rivers: each(0..4), seed: each(1, 2)))
  purple = model.homes_in(made.households.purple)
  gold = model.homes_in(made.households.gold)
  homes = model.all_homes(made.town)
  expect purple.size < gold.size and Set.of(purple + gold) == Set.of(homes)

  divisions = model.divisions(made.town, homes)
  expect made.ways == :exactly(divisions.size)
  wins = divisions.filter(division => model.wins_most(purple, division))
  expect wins == [made.answer.map(model.homes_in)]

  opposite = made.opposite.map(model.homes_in)
  expect divisions.has(opposite) and model.wins_most(gold, opposite)

  // These towns are small enough that the key compares every division that Gold wins.
  unfairness = divisions
    .filter(division => model.wins_most(gold, division))
    .map(division => unfairness_of(purple, division))
  expect unfairness.min() == unfairness_of(purple, opposite)
}

test "any seed makes a puzzle, and the same one each time" (count: RiverCount, seed: u64) {
  recipe = samples.recipe(5, 4, count, seed)
  expect make(recipe) == make(recipe)
}

test "a shape that takes half the households to win is refused" {
  (districts, district_size) = each((3, 4), (4, 3), (4, 4), (4, 6), (6, 4))
  recipe = samples.recipe(districts, district_size, rivers: 1, seed: 1)
  expect make(recipe) fails :minority_cannot_win
}

test "Purple has one household to spare, unless it would then not be smaller" (seed: u64) {
  (districts, district_size, expected) =
    each((3, 3, 4), (3, 6, 8), (4, 5, 9), (5, 4, 9), (3, 5, 7), (5, 5, 10))
  made = make(samples.recipe(districts, district_size, rivers: 2, seed: seed))
  expect model.homes_in(made.households.purple).size == expected
}
