// The land of a town, and the districts that can be drawn on it.
import ./lots { Lot, Lots }
import ./rivers { River }
import ./shape { Shape }

pub data Town { shape: Shape, rivers: List<River> }

// Two lots are joined if they share a side, and any river between them has a bridge there.
pub fn Town.joins(self, a: Lot, b: Lot) -> Bool {
  distance = (lots.column_of(a) - lots.column_of(b)).abs() + (lots.row_of(a) - lots.row_of(b)).abs()
  distance == 1 and @rivers.all(river => river.all(stretch => {
    stretch.has_bridge or not (stretch.runs_beside(a) and stretch.runs_beside(b))
  }))
}

fn Town.neighbors(self, lot: Lot) -> Lots {
  var neighbors: Lots = 0
  for other in 0..64 {
    if @joins(lot, other) { neighbors |= lots.only(other) }
  }

  neighbors
}

// Returns every area that is one of `areas` with one more lot joined to it.
fn Town.grown(self, areas: Set<Lots>) -> Set<Lots> {
  var larger = Set<Lots>()
  for lot in lots.list(@shape.all_lots()) {
    neighbors = @neighbors(lot)
    for area in areas {
      if not lots.has(area, lot) and (area & neighbors) != 0 { larger.add(area | lots.only(lot)) }
    }
  }

  larger
}

// Lists each connected area of a district's size once.
pub fn Town.possible_districts(self) -> List<Lots> {
  var areas = Set.of(lots.list(@shape.all_lots()).map(lot => lots.only(lot)))
  for _ in 1..@shape.district_size { areas = @grown(areas) }
  areas.keys()
}
