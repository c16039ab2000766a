// A finished puzzle. `Puzzle.of` is the only way to get one, so nothing here depends on how the
// households were chosen.
import ./election { Households }
import ./lots { Lots }
import ./rules { Division }
import ./search { Catalog }
import ./shape { Shape }
import ./town { Town }
import ./ways { Ways }

// A large town has millions of divisions that Gold wins, so the key picks from the first ones.
const opposites_compared = 20_000

pub type Puzzle {
  pub readonly town: Town,
  pub readonly households: Households,
  pub readonly answer: Division,
  pub readonly opposite: Division,
  pub readonly ways: Ways,
}
  claim (@households.purple | @households.gold) == @town.shape.all_lots()
  claim @households.purple.count_ones() < @households.gold.count_ones()
  claim rules.is_win_for(:purple, @town, @households, @answer)
  claim every other: Division {
    if rules.is_win_for(:purple, @town, @households, other) { other == @answer }
  }
  claim rules.is_win_for(:gold, @town, @households, @opposite)
  claim @ways.is_true_of(@town)

// What the pages promise, in the sheet's own terms: whatever a student draws, in whatever order,
// meets the goal only if it has the same districts as the key's answer.
pub proof fn Puzzle.has_just_one_answer(self, drawn: [Lots]) {
  claim rules.meets_goal(:purple, @town, @households, @answer)
  claim if rules.meets_goal(:purple, @town, @households, drawn) { is_permutation(@answer, drawn) }
  claim rules.meets_goal(:gold, @town, @households, @opposite)
  claim @answer.size == @town.shape.districts and @opposite.size == @town.shape.districts

  rules.wins_are_what_meets_the_goal(:purple, @town, @households, @answer)
  rules.wins_are_what_meets_the_goal(:purple, @town, @households, drawn)
  rules.wins_are_what_meets_the_goal(:gold, @town, @households, @opposite)
}

// The district that a sheet may show. The two divisions often share their first districts, and
// showing one of those would give away part of the answer.
pub fn Puzzle.example(self) -> Lots {
  claim never panics
  claim not @answer.has(result)
  claim any at in 0..@opposite.size {
    result == @opposite[at] and every earlier in @opposite[..at] { @answer.has(earlier) }
  }

  claim lots.is_within(result, @town.shape.all_lots())
    and result.count_ones() == @town.shape.district_size
    and @town.is_one_piece(result)

  proof rules.divisions_differ_in_a_district(@town, @town.shape.all_lots(), @opposite, @answer)
  proof rules.districts_are_equal_and_connected(@town, @town.shape.all_lots(), @opposite)
  proof @town.shape.has_a_lot_for_each_household()
  proof election.no_seat_counts_twice(@households, @opposite)
  prove @opposite != @answer  // Both parties can't win most of the same districts.
  example = @opposite.first_where(district => not @answer.has(district))
    else panic("two divisions with different winners have the same districts")
  proof @town.districts_are_the_walkable_areas(example)
  example
}

// Lower is fairer: first by how far Purple's share of the districts is from its share of the
// households, and then by how far the districts sprawl.
fn unfairness(town: Town, households: Households, division: Division) -> (Int, Int) {
  claim if (households.purple | households.gold) == town.shape.all_lots() {
    result.0 * town.shape.districts == disproportion(town.shape, households, division)
  }

  claim result.1 == division.sum(lots.perimeter)

  represented = households.seats(:purple, division) * town.shape.district_size
  gap = represented - households.votes(:purple, town.shape.all_lots())
  (gap.abs(), division.sum(lots.perimeter))
}

// How far Purple's share of the districts is from its share of the households, with both shares
// multiplied by the number of districts and the number of households.
spec fn disproportion(shape: Shape, households: Households, division: Division) -> Int {
  (
    households.seats(:purple, division) * shape.household_count()
      - households.purple.count_ones() * shape.districts
  ).abs()
}

spec fn is_as_fair_as(
  shape: Shape,
  households: Households,
  chosen: Division,
  other: Division,
) -> Bool {
  (ours, theirs) =
    (disproportion(shape, households, chosen), disproportion(shape, households, other))
  ours < theirs or ours == theirs and chosen.sum(lots.perimeter) <= other.sum(lots.perimeter)
}

// Returns none unless Purple is smaller and wins just one division, and Gold wins another.
pub fn Puzzle.of(catalog: Catalog, households: Households) -> Puzzle? {
  claim if result is some(made) { made.town == catalog.town and made.households == households }

  // The 20,000 is written out on purpose, so that a slip in `opposites_compared` can't change the
  // claim along with the code.
  claim if result is some(made) {
    every other in catalog.divisions_won_by(:gold, households, 20_000) {
      is_as_fair_as(made.town.shape, households, made.opposite, other)
    }
  }

  town = catalog.town
  all_lots = town.shape.all_lots()
  if (households.purple | households.gold) != all_lots { return none }
  if households.winner(all_lots) != :gold { return none }
  [answer] = catalog.divisions_won_by(:purple, households, 2) else return none
  opposites = catalog.divisions_won_by(:gold, households, opposites_compared)
  opposite = try opposites.min_by(division => unfairness(town, households, division))
  Puzzle { town, households, answer, opposite, ways: Ways.of(catalog) }
}
