// A town is a grid of lots, with one household on each. A set of lots is one word, with a bit for
// each lot, since the searches compare millions of them.

pub const max_side = 8

// Lots are numbered down each column. Towns are never taller than they are wide, so a search that
// goes in this order keeps its unfinished edge short.
pub type Lot = Int where 0 <= it < 64
pub type Lots = u64

pub fn at(column: Int, row: Int) -> Lot {
  require 0 <= column < max_side and 0 <= row < max_side

  column * max_side + row
}

pub fn column_of(lot: Lot) -> Int { lot / max_side }
pub fn row_of(lot: Lot) -> Int { lot % max_side }

pub fn only(lot: Lot) -> Lots { u64(1) << lot }
pub fn has(set: Lots, lot: Lot) -> Bool { (set & only(lot)) != 0 }
pub fn without(set: Lots, removed: Lots) -> Lots { set & ~removed }
pub fn is_within(inner: Lots, outer: Lots) -> Bool { without(inner, outer) == 0 }

pub fn first(set: Lots) -> Lot? {
  claim (result is none) == (set == 0)
  claim if result is some(lot) { has(set, lot) and (set & (only(lot) - 1)) == 0 }

  Lot.of(set.trailing_zeros())
}

pub fn list(set: Lots) -> List<Lot> {
  claim every lot: Lot { result.has(lot) == has(set, lot) }

  var members = List<Lot>()
  for lot in 0..64 {
    if has(set, lot) { members.push(lot) }
  }

  members
}

// The length of an area's outline, which is least when the area is compact.
pub fn perimeter(area: Lots) -> Int {
  bottom_row: Lots = 0x80_80_80_80_80_80_80_80
  above_another = without(area & (area >> 1), bottom_row)
  left_of_another = area & (area >> max_side)
  4 * area.count_ones() - 2 * (above_another.count_ones() + left_of_another.count_ones())
}

pub proof fn adding_is_undone(set: Lots, lot: Lot) {
  require not has(set, lot)
  claim has(set | only(lot), lot) and without(set | only(lot), only(lot)) == set
  claim every larger: Lots {
    if has(larger, lot) and without(larger, only(lot)) == set { larger == (set | only(lot)) }
  }
}

pub proof fn adding_stays_within(set: Lots, lot: Lot, outer: Lots) {
  require is_within(set, outer) and has(outer, lot)
  claim is_within(set | only(lot), outer)
}

pub proof fn sizes_add(whole: Lots, piece: Lots) {
  require is_within(piece, whole)
  claim whole.count_ones() == piece.count_ones() + without(whole, piece).count_ones()
}

expect list(only(at(0, 0)) | only(at(1, 2)) | only(at(7, 7))) == [0, 10, 63]
expect (column_of(10), row_of(10)) == (1, 2)
expect is_within(0b0100, 0b0110) and not is_within(0b1100, 0b0110)
expect first(0b1100) == 2 and first(0) is none
expect [0x0303, 0x0f, 0x0180].map(area => perimeter(u64(area))) == [8, 10, 8]
