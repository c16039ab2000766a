// The land of a town, and the districts that can be drawn on it.
import ./lots { Lot, Lots }
import ./rivers { River, Stretch }
import ./shape { Shape }

part proofs/town

pub data Town { shape: Shape, rivers: List<River> }

// Two lots are joined if they share a side, and any river between them has a bridge there.
pub fn Town.joins(self, a: Lot, b: Lot) -> Bool {
  distance = (lots.column_of(a) - lots.column_of(b)).abs() + (lots.row_of(a) - lots.row_of(b)).abs()
  distance == 1 and @rivers.all(river => river.all(stretch => {
    stretch.has_bridge or not (stretch.runs_beside(a) and stretch.runs_beside(b))
  }))
}

fn Town.neighbors(self, lot: Lot) -> Lots {
  claim every other: Lot { lots.has(result, other) == @joins(lot, other) }

  var neighbors: Lots = 0
  for other in 0..64 {
    if @joins(lot, other) { neighbors |= lots.only(other) }
  }

  neighbors
}

// An area is connected if it can be built from `size` of the town's lots, one at a time, with each
// after the first joined to an earlier one.
pub spec fn Town.is_connected(self, area: Lots, size: Int) -> Bool {
  claim if result and size >= 0 { area.count_ones() == size }
  decreases size

  if size <= 0 { return area == 0 }
  any lot: Lot {
    lots.has(area, lot)
      and @can_add(lots.without(area, lots.only(lot)), lot)
      and @is_connected(lots.without(area, lots.only(lot)), size - 1)
  }
}

pub spec fn Town.can_add(self, area: Lots, lot: Lot) -> Bool {
  lots.has(@shape.all_lots(), lot) and (area == 0 or (area & @neighbors(lot)) != 0)
}

pub spec fn Town.is_district(self, area: Lots) -> Bool { @is_connected(area, @shape.district_size) }

spec fn Town.grows_by(self, smaller: Set<Lots>, lot: Lot, area: Lots) -> Bool {
  rest = lots.without(area, lots.only(lot))
  lots.has(area, lot) and @can_add(rest, lot) and smaller.has(rest)
}

// Adds to `larger` each area that's made by joining `lot` to one of `smaller`.
fn Town.grow_by(self, smaller: Set<Lots>, lot: Lot, edit larger: Set<Lots>) {
  claim every area: Lots {
    larger.has(area) == ((old larger).has(area) or @grows_by(smaller, lot, area))
  }

  if not lots.has(@shape.all_lots(), lot) { return }
  neighbors = @neighbors(lot)
  for rest in smaller {
    invariant every area: Lots {
      larger.has(area)
        == ((old larger).has(area)
          or @grows_by(smaller, lot, area) and not _rest.has(lots.without(area, lots.only(lot))))
    }

    if not lots.has(rest, lot) and (rest == 0 or (rest & neighbors) != 0) {
      proof lots.adding_is_undone(rest, lot)
      larger.add(rest | lots.only(lot))
    }
  }
}

fn Town.connected_areas(self, size: Size) -> Set<Lots> {
  claim every area: Lots { result.has(area) == @is_connected(area, size) }

  if size == 0 { return Set.of([u64(0)]) }
  smaller = @connected_areas(size - 1)
  var areas = Set<Lots>()
  for lot in 0..64 {
    invariant every area: Lots {
      areas.has(area) == any done in 0..lot { @grows_by(smaller, done, area) }
    }

    @grow_by(smaller, lot, edit areas)
  }

  areas
}

pub fn Town.possible_districts(self) -> List<Lots> {
  claim every area: Lots { result.has(area) == @is_district(area) }
  claim every i in 0..result.size {
    every j in 0..i { result[i] != result[j] }
  }

  @connected_areas(@shape.district_size).keys()
}

// A step from one lot to another crosses a stretch of river if their midpoints are the same.
pub spec fn crosses(a: Lot, b: Lot, stretch: Stretch) -> Bool {
  stretch.from.x + stretch.to.x == lots.column_of(a) + lots.column_of(b) + 1
    and stretch.from.y + stretch.to.y == lots.row_of(a) + lots.row_of(b) + 1
}

pub spec fn share_a_side(a: Lot, b: Lot) -> Bool {
  lots.column_of(a) == lots.column_of(b) and (a == b + 1 or b == a + 1)
    or lots.row_of(a) == lots.row_of(b) and (a == b + 8 or b == a + 8)
}

// Nobody has to swim, and nothing but water is in anybody's way.
pub proof fn only_water_parts_neighbors(town: Town, a: Lot, b: Lot) {
  claim town.joins(a, b)
    == (share_a_side(a, b) and every river in town.rivers {
      every stretch in river {
        if crosses(a, b, stretch) { stretch.has_bridge }
      }
    })
}

// Each step is to a neighbor, crosses water only by bridge, and stays in `area`.
pub spec fn Town.is_walk(self, area: Lots, walk: [Lot], from: Lot, to: Lot) -> Bool {
  walk.size > 0
    and walk[0] == from
    and walk[walk.size - 1] == to
    and every lot in walk { lots.has(area, lot) }
    and every at in 1..walk.size { @joins(walk[at - 1], walk[at]) }
}

// A walk can be of any length.
pub spec data Walk { lots: List<Lot> }

pub spec fn Town.can_walk(self, area: Lots, from: Lot, to: Lot) -> Bool {
  any walk: Walk { @is_walk(area, walk.lots, from, to) }
}

// This is what the sheet means by "one piece". It owes nothing to how the districts are listed.
pub spec fn Town.is_one_piece(self, area: Lots) -> Bool {
  every from: Lot {
    every to: Lot {
      if lots.has(area, from) and lots.has(area, to) { @can_walk(area, from, to) }
    }
  }
}

// So `is_connected` is neither too wide nor too narrow.
pub proof fn Town.districts_are_the_walkable_areas(self, area: Lots) {
  claim @is_district(area)
    == (lots.is_within(area, @shape.all_lots())
      and area.count_ones() == @shape.district_size
      and @is_one_piece(area))

  if @is_district(area) {
    connected_is_one_piece(self, area, @shape.district_size)
  } else if lots.is_within(area, @shape.all_lots()) and @is_one_piece(area) {
    one_piece_is_connected(self, area, 0, 0)
  }
}
