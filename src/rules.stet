// What it means to divide a town, and to win it. The claims elsewhere are written in these terms.
import ./election { Households, Party }
import ./lots { Lot, Lots }
import ./town { Town }

part proofs/rules

// The districts are in the order of their first lots, so there's one way to write each division.
pub type Division = List<Lots>

// Taking the districts out of `area`, one after another, uses it up exactly.
pub spec fn divides(town: Town, area: Lots, districts: [Lots]) -> Bool {
  if districts.size == 0 { return area == 0 }
  can_come_first(town, area, districts[0])
    and divides(town, lots.without(area, districts[0]), districts[1..])
}

pub spec fn can_come_first(town: Town, area: Lots, district: Lots) -> Bool {
  town.is_district(district)
    and lots.is_within(district, area)
    and lots.first(district) == lots.first(area)
}

pub spec fn is_win_for(
  party: Party,
  town: Town,
  households: Households,
  districts: [Lots],
) -> Bool {
  divides(town, town.shape.all_lots(), districts)
    and 2 * households.seats(party, districts) > town.shape.districts
}

pub spec fn has_no_repeats<T: Exact + Equal>(items: [T]) -> Bool {
  every i in 0..items.size {
    every j in 0..i { items[i] != items[j] }
  }
}

pub spec fn are_different_divisions(town: Town, listed: [Division]) -> Bool {
  has_no_repeats(listed)
    and every division in listed { divides(town, town.shape.all_lots(), division) }
}

pub spec fn has_every_division(town: Town, listed: [Division]) -> Bool {
  every division: Division {
    if divides(town, town.shape.all_lots(), division) { listed.has(division) }
  }
}

// The sheet's rules for cutting up `area`, with the districts in any order.
pub spec fn is_cut(town: Town, area: Lots, districts: [Lots]) -> Bool {
  every district in districts {
    district.count_ones() == town.shape.district_size and town.is_one_piece(district)
  }
    and every lot: Lot {
      districts.count(district => lots.has(district, lot)) == Int(lots.has(area, lot))
    }
}

// The sheet's whole task: to cut up the town so that the party outvotes the other in most
// districts.
pub spec fn meets_goal(
  party: Party,
  town: Town,
  households: Households,
  districts: [Lots],
) -> Bool {
  (purple, gold) = (households.purple, households.gold)
  (ours, theirs) = if party is :purple { (purple, gold) } else { (gold, purple) }
  won = districts.count(
    district => (ours & district).count_ones() > (theirs & district).count_ones()
  )
  is_cut(town, town.shape.all_lots(), districts) and 2 * won > districts.size
}

// Puts a cut's districts in the order of their first lots.
pub spec fn in_order(area: Lots, districts: [Lots]) -> [Lots] {
  claim is_permutation(result, districts)
  decreases districts.size

  at = districts.find_where(district => lots.first(district) == lots.first(area))
    else return districts
  [districts[at]] + in_order(lots.without(area, districts[at]), districts.without(at))
}

// The search's idea of a win is the sheet's, but for the order of the districts.
pub proof fn wins_are_what_meets_the_goal(
  party: Party,
  town: Town,
  households: Households,
  districts: [Lots],
) {
  spec ordered = in_order(town.shape.all_lots(), districts)
  claim if is_win_for(party, town, households, districts) {
    meets_goal(party, town, households, districts) and districts.size == town.shape.districts
  }

  claim if meets_goal(party, town, households, districts) {
    ordered.size == town.shape.districts and is_win_for(party, town, households, ordered)
  }

  area = town.shape.all_lots()
  town.shape.has_a_lot_for_each_household()
  if divides(town, area, districts) { every_division_is_a_cut(town, area, districts) }

  if is_cut(town, area, districts) {
    every_cut_is_a_division(town, area, districts)
    districts_are_equal_and_connected(town, area, ordered)
    prove ordered.size == town.shape.districts
  }
}

// So `==` tells whether two divisions group the squares alike, even in towns with other rivers.
pub proof fn a_grouping_has_one_order(
  town: Town,
  other_town: Town,
  area: Lots,
  ours: [Lots],
  theirs: [Lots],
) {
  require divides(town, area, ours) and divides(other_town, area, theirs)
  require is_permutation(ours, theirs)
  claim ours == theirs
  decreases ours.size

  if ours.size > 0 and lots.first(area) is some(first) {
    each_household_is_in_one_district(other_town, lots.without(area, theirs[0]), theirs[1..], first)
    prove lots.has(ours[0], first) and theirs.has(ours[0])
    prove ours[0] == theirs[0]
    a_grouping_has_one_order(town, other_town, lots.without(area, ours[0]), ours[1..], theirs[1..])
  }
}

// So a division other than the answer always has a district to show as an example.
pub proof fn divisions_differ_in_a_district(town: Town, area: Lots, ours: [Lots], theirs: [Lots]) {
  require divides(town, area, ours) and divides(town, area, theirs)
  claim ours == theirs or any district in ours { not theirs.has(district) }
  decreases ours.size

  if ours.size > 0 and lots.first(area) is some(first) and theirs.has(ours[0]) {
    rest = lots.without(area, theirs[0])
    each_household_is_in_one_district(town, rest, theirs[1..], first)
    prove lots.has(ours[0], first)
    prove ours[0] == theirs[0]
    each_household_is_in_one_district(town, rest, ours[1..], first)
    divisions_differ_in_a_district(town, rest, ours[1..], theirs[1..])
  }
}

// Nobody is left out or counted twice.
pub proof fn each_household_is_in_one_district(
  town: Town,
  area: Lots,
  districts: [Lots],
  lot: Lot,
) {
  require divides(town, area, districts)
  claim districts.count(district => lots.has(district, lot)) == Int(lots.has(area, lot))

  if districts.size > 0 {
    each_household_is_in_one_district(town, lots.without(area, districts[0]), districts[1..], lot)
  }
}

pub proof fn districts_are_equal_and_connected(town: Town, area: Lots, districts: [Lots]) {
  require divides(town, area, districts)
  claim every district in districts {
    town.is_district(district) and district.count_ones() == town.shape.district_size
  }

  claim districts.size * town.shape.district_size == area.count_ones()

  if districts.size > 0 {
    lots.sizes_add(area, districts[0])
    districts_are_equal_and_connected(town, lots.without(area, districts[0]), districts[1..])
  }
}

// This is what lets a search give up on an area that has too few of a party's households.
pub proof fn seats_cost_votes(
  town: Town,
  households: Households,
  party: Party,
  area: Lots,
  districts: [Lots],
) {
  require divides(town, area, districts) and households.fill(area)
  claim households.seats(party, districts) * town.shape.votes_to_win()
    <= households.votes(party, area)

  if districts.size > 0 {
    rest = lots.without(area, districts[0])
    election.votes_add(households, party, area, districts[0])
    election.winner_has_most(households, party, districts[0])
    election.seats_add(households, party, districts)
    seats_cost_votes(town, households, party, rest, districts[1..])
  }
}

// So the shapes that the command refuses really have no puzzle, whatever their rivers.
pub proof fn no_minority_wins_a_refused_shape(
  town: Town,
  households: Households,
  districts: [Lots],
) {
  require town.shape.minority_size() is none
    and (households.purple | households.gold) == town.shape.all_lots()
  require meets_goal(:purple, town, households, districts)
  claim households.purple.count_ones() >= households.gold.count_ones()

  area = town.shape.all_lots()
  wins_are_what_meets_the_goal(:purple, town, households, districts)
  seats_cost_votes(town, households, :purple, area, in_order(area, districts))
  town.shape.has_a_lot_for_each_household()
  lots.sizes_add(area, households.purple)
  prove lots.without(area, households.purple) == households.gold
  prove (households.purple & area) == households.purple
}
