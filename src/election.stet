// Who wins a district, and who wins the town.
import ./lots { Lots }

// Purple is the smaller party in every puzzle.
pub table Party | title: Str {
  purple        | "Purple"
  gold          | "Gold"
}

pub data Households { purple: Lots, gold: Lots } where (purple & gold) == 0

pub fn Households.of_party(self, party: Party) -> Lots {
  match party {
    :purple => @purple
    :gold => @gold
  }
}

pub fn Households.fill(self, area: Lots) -> Bool { lots.is_within(area, @purple | @gold) }

pub fn Households.votes(self, party: Party, area: Lots) -> Int {
  (@of_party(party) & area).count_ones()
}

// Returns none for a tie.
pub fn Households.winner(self, district: Lots) -> Party? {
  claim (result == :purple) == (@votes(:purple, district) > @votes(:gold, district))
  claim (result == :gold) == (@votes(:gold, district) > @votes(:purple, district))

  lead = @votes(:purple, district) - @votes(:gold, district)
  if lead > 0 { :purple } else if lead < 0 { :gold } else { none }
}

pub fn Households.seats(self, party: Party, districts: [Lots]) -> Int {
  districts.count(district => @winner(district) == party)
}

// The least number that is more than half of `total`.
pub fn most_of(total: Size) -> Size {
  claim 2 * result > total and 2 * (result - 1) <= total

  total / 2 + 1
}

pub proof fn votes_add(households: Households, party: Party, area: Lots, district: Lots) {
  require lots.is_within(district, area)
  claim households.votes(party, area)
    == households.votes(party, district) + households.votes(party, lots.without(area, district))

  voters = households.of_party(party)
  lots.sizes_add(voters & area, voters & district)
}

pub proof fn seats_add(households: Households, party: Party, districts: [Lots]) {
  require districts.size > 0
  claim households.seats(party, districts)
    == Int(households.winner(districts[0]) == party) + households.seats(party, districts[1..])
}

pub proof fn no_seat_counts_twice(households: Households, districts: [Lots]) {
  claim households.seats(:purple, districts) + households.seats(:gold, districts) <= districts.size

  if districts.size > 0 { no_seat_counts_twice(households, districts[1..]) }
}

// Half of a district, or less, never wins it.
pub proof fn winner_has_most(households: Households, party: Party, district: Lots) {
  require households.fill(district)
  claim (households.winner(district) == party)
    == (2 * households.votes(party, district) > district.count_ones())

  lots.sizes_add(district, households.purple & district)
  prove lots.without(district, households.purple & district) == (households.gold & district)
}

test "a tied district counts for neither party" {
  households = Households { purple: 0x731, gold: 0x8ce }
  districts: List<Lots> = [0xf00, 0x0f0, 0x00f]
  expect districts.map(district => households.winner(district)) == [:purple, none, :gold]
  expect households.seats(each(Party.all), districts) == 1
}
