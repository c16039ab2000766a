// Makes a puzzle, by changing a town's households until one winning division is left.
import random { Rng }
import ./election { Households }
import ./lots { Lots }
import ./puzzle { Puzzle }
import ./rivers { RiverCount }
import ./search { Catalog }
import ./shape { Shape }
import ./town { Town }

// Don't tune these three. A printed sheet gets its key by making its town again from the seed, and
// the first two decide which town that is. The third decides which seeds make none, and so which
// ones a set skips. seeds.tests and class_set.tests pin the results.

// Towns with at least this many winning divisions are all treated as equally far from a puzzle.
const most_wins_counted = 200

// A map is dropped after this many swaps in a row that bring it no closer.
const patience = 200

// A seed is given up on after this many maps.
const most_maps_tried = 1000

// The same recipe always makes the same puzzle.
pub data Recipe { shape: Shape, rivers: RiverCount, seed: u64 }

pub type Failure = minority_cannot_win | gave_up

fn sample(set: Lots, count: Size, edit rng: Rng) -> Lots {
  var chosen: Lots = 0
  for lot in rng.sample(lots.list(set), count) { chosen |= lots.only(lot) }
  chosen
}

fn with_two_swapped(households: Households, edit rng: Rng) -> Households {
  pair = sample(households.purple, 1, edit rng) | sample(households.gold, 1, edit rng)
  Households { purple: households.purple ^ pair, gold: households.gold ^ pair }
}

// Scatters the households, and then keeps each swap that leaves Purple some way to win, but no more
// ways than before. Returns none if that stalls before just one is left.
fn settle(catalog: Catalog, minority_size: Size, edit rng: Rng) -> Households? {
  all_lots = catalog.town.shape.all_lots()
  purple = sample(all_lots, minority_size, edit rng)
  var households = Households { purple, gold: lots.without(all_lots, purple) }
  var fewest_wins = most_wins_counted, tries_left = patience
  while tries_left > 0 {
    tries_left -= 1
    swapped = with_two_swapped(households, edit rng)
    wins = catalog.divisions_won_by(:purple, swapped, min(fewest_wins + 1, most_wins_counted)).size
    if wins == 1 { return swapped }
    if wins == 0 or wins > fewest_wins { continue }
    if wins < fewest_wins { tries_left = patience }
    households = swapped
    fewest_wins = wins
  }

  none
}

pub fn make(recipe: Recipe) -> Puzzle {
  claim if succeeds {
    result.town.shape == recipe.shape and result.town.rivers.size == recipe.rivers
  }

  claim if succeeds {
    every river in result.town.rivers {
      rivers.is_unbroken(river) and rivers.has_its_bridges(river)
    }
  }

  claim (fails Failure.minority_cannot_win) == (recipe.shape.minority_size() is none)

  shape = recipe.shape
  minority_size = shape.minority_size() else fail Failure.minority_cannot_win
  var rng = random.new(recipe.seed)
  for _ in 0..most_maps_tried {
    catalog = Catalog(Town { shape, rivers: rivers.generate(shape, recipe.rivers, edit rng) })
    households = settle(catalog, minority_size, edit rng) else continue
    if Puzzle.of(catalog, households) is some(made) { return made }
  }

  fail Failure.gave_up
}
