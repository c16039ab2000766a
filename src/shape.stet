// How many districts a town has, how large they are, and what follows from that.
import ./election { most_of }
import ./lots { Lot, Lots }

// With fewer than three districts, or three households in each, the smaller party can never win.
// Above seven the map is no longer small, and ruling out every other division gets slow.
pub type Side = Int where 3 <= it <= 7

pub data Shape { districts: Side, district_size: Side }

pub fn Shape.width(self) -> Side { max(@districts, @district_size) }
pub fn Shape.height(self) -> Side { min(@districts, @district_size) }
pub fn Shape.household_count(self) -> Size { @districts * @district_size }
pub fn Shape.seats_to_win(self) -> Size { most_of(@districts) }
pub fn Shape.votes_to_win(self) -> Size { most_of(@district_size) }
pub fn Shape.allows_ties(self) -> Bool { @district_size % 2 == 0 }

pub fn Shape.all_lots(self) -> Lots {
  claim every lot: Lot {
    lots.has(result, lot) == (lots.column_of(lot) < @width() and lots.row_of(lot) < @height())
  }

  var town: Lots = 0
  for lot in 0..64 {
    if lots.column_of(lot) < @width() and lots.row_of(lot) < @height() { town |= lots.only(lot) }
  }

  town
}

pub proof fn Shape.has_a_lot_for_each_household(self) {
  claim @all_lots().count_ones() == @household_count()
}

// The fewest households with which a party can win most of the districts.
pub fn Shape.fewest_to_win(self) -> Size { @seats_to_win() * @votes_to_win() }

// How many households the smaller party gets, or none if it can't win a town of this shape. Where
// there's room it has one to spare, so that the solver has to work out which one isn't needed.
pub fn Shape.minority_size(self) -> Size? {
  claim (result is none) == (2 * @fewest_to_win() >= @household_count())
  claim if result is some(size) { @fewest_to_win() <= size and 2 * size < @household_count() }
  claim if 2 * (@fewest_to_win() + 1) < @household_count() { result == @fewest_to_win() + 1 }

  largest_minority = (@household_count() - 1) / 2
  if @fewest_to_win() > largest_minority { return none }
  min(@fewest_to_win() + 1, largest_minority)
}

expect Shape { districts: 3, district_size: 5 }.all_lots() == 0x07_07_07_07_07
expect Shape { districts: 7, district_size: 7 }.all_lots() == 0x7f_7f_7f_7f_7f_7f_7f
expect Shape { districts: 5, district_size: 5 }.minority_size() == 10
expect Shape { districts: 3, district_size: 3 }.minority_size() == 4
expect Shape { districts: 3, district_size: 4 }.minority_size() is none
