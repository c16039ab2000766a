// Who wins a district, and who wins the town.
import ./lots { Lot, Lots }

// Purple is the smaller party in every puzzle.
pub table Party | title: Str {
  purple        | "Purple"
  gold          | "Gold"
}

pub data Households { purple: Lots, gold: Lots } where (purple & gold) == 0

pub fn Households.of_party(self, party: Party) -> Lots {
  match party {
    :purple => @purple
    :gold => @gold
  }
}

pub fn Households.votes(self, party: Party, area: Lots) -> Int {
  (@of_party(party) & area).count_ones()
}

// Returns none for a tie.
pub fn Households.winner(self, district: Lots) -> Party? {
  claim (result == :purple) == (@votes(:purple, district) > @votes(:gold, district))
  claim (result == :gold) == (@votes(:gold, district) > @votes(:purple, district))

  lead = @votes(:purple, district) - @votes(:gold, district)
  if lead > 0 { :purple } else if lead < 0 { :gold } else { none }
}

pub fn Households.seats(self, party: Party, districts: [Lots]) -> Int {
  districts.count(district => @winner(district) == party)
}

// The least number that is more than half of `total`.
pub fn most_of(total: Size) -> Size {
  claim 2 * result > total and 2 * (result - 1) <= total

  total / 2 + 1
}

test "a tied district counts for neither party" {
  households = Households { purple: 0x731, gold: 0x8ce }
  districts: List<Lots> = [0xf00, 0x0f0, 0x00f]
  expect districts.map(district => households.winner(district)) == [:purple, none, :gold]
  expect households.seats(each(Party.all), districts) == 1
}
