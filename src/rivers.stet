// Rivers run along the borders between lots, so they take no household's place.
import random { Rng }
import ./lots { Lot }
import ./shape { Shape }

// There's a main river, and then a tributary on each side of it.
pub type RiverCount = Int where 0 <= it <= 3

const stretches_per_bridge = 3

// The corner at (x, y) is at the top left of the lot in column x and row y.
pub data Corner { x: Int, y: Int }

pub spec fn Corner.is_next_to(self, other: Corner) -> Bool {
  (@x - other.x).abs() + (@y - other.y).abs() == 1
}

// A piece of river that is one lot long. A longer one would run beside no lot, and so part nobody.
pub type Stretch { pub readonly from: Corner, pub readonly to: Corner, pub has_bridge: Bool }
  claim @from.is_next_to(@to)

pub fn Stretch.new(from: Corner, to: Corner, has_bridge: Bool) -> Stretch {
  proved require from.is_next_to(to)

  Stretch { from, to, has_bridge }
}

// The stretches are in order, going downstream.
pub type River = List<Stretch>

pub spec fn is_unbroken(river: [Stretch]) -> Bool {
  every at in 1..river.size { river[at - 1].to == river[at].from }
}

// There's a bridge for every three stretches, and at least one.
pub spec fn has_its_bridges(river: [Stretch]) -> Bool {
  river.count(stretch => stretch.has_bridge) == max(river.size / 3, 1)
}

type Flow = south | east | west

fn Corner.touches(self, lot: Lot) -> Bool {
  column = lots.column_of(lot)
  row = lots.row_of(lot)
  column <= @x <= column + 1 and row <= @y <= row + 1
}

pub fn Stretch.runs_beside(self, lot: Lot) -> Bool { @from.touches(lot) and @to.touches(lot) }

fn Flow.corner(self, shape: Shape, downstream: Int, across: Int) -> Corner {
  match self {
    :south => Corner { x: across, y: downstream }
    :east => Corner { x: downstream, y: across }
    :west => Corner { x: shape.width() - downstream, y: across }
  }
}

// Like `rng.between`, but built on `below`, which gives a seed the same numbers in every release.
fn pick(low: Int, high: Int, edit rng: Rng) -> Int { low + rng.below(high - low + 1) }

spec fn is_course(corners: [Corner]) -> Bool {
  every at in 1..corners.size { corners[at - 1].is_next_to(corners[at]) }
}

// Returns a course from one edge of the town to the opposite one, which never runs along an edge.
fn meander(shape: Shape, flow: Flow, edit rng: Rng) -> List<Corner> {
  claim is_course(result)

  length = if flow is :south { shape.height() } else { shape.width() }
  breadth = if flow is :south { shape.width() } else { shape.height() }
  var across = pick(breadth / 2, (breadth + 1) / 2, edit rng)
  var course: List<Corner> = [flow.corner(shape, 0, across)]
  for downstream in 1..=length {
    invariant is_course(course) and course.last() == flow.corner(shape, downstream - 1, across)

    course.push(flow.corner(shape, downstream, across))
    bend = pick(-1, 1, edit rng)
    if bend != 0 and downstream < length and 0 < across + bend < breadth {
      across += bend
      course.push(flow.corner(shape, downstream, across))
    }
  }

  course
}

// Each run of stretches gets one bridge, which spreads them out and gives every river at least one.
fn with_bridges(course: [Corner], edit rng: Rng) -> River {
  proved require is_course(course)
  claim is_unbroken(result) and has_its_bridges(result)

  var river = List<Stretch>()
  for at in 1..course.size {
    invariant river.size == at - 1
    invariant every i, stretch in river {
      stretch.from == course[i] and stretch.to == course[i + 1] and not stretch.has_bridge
    }

    river.push(Stretch(course[at - 1], course[at], has_bridge: false))
  }

  runs = max(river.size / stretches_per_bridge, 1)
  for run in 0..runs {
    invariant river.count(stretch => stretch.has_bridge) == run

    // The bridges so far are all upstream of this run, so the next one lands on a new stretch.
    invariant every i, stretch in river {
      if stretch.has_bridge { i < run * river.size / runs }
    }

    at = pick(run * river.size / runs, (run + 1) * river.size / runs - 1, edit rng)
    river[at].has_bridge = true
  }

  river
}

// Takes the longest of a few courses, since one that's no longer than its bridge blocks nothing.
fn tributary(shape: Shape, flow: Flow, main_course: [Corner], edit rng: Rng) -> List<Corner> {
  claim is_course(result)

  var longest = List<Corner>()
  for _ in 0..3 {
    course = meander(shape, flow, edit rng)
    mouth = course.find_where(corner => main_course.has(corner))
      else panic("a course across the town has to meet one down it")
    if mouth >= longest.size { longest = copy course[..mouth + 1] }
  }

  longest
}

pub fn generate(shape: Shape, count: RiverCount, edit rng: Rng) -> List<River> {
  claim result.size == count
  claim every river in result { is_unbroken(river) and has_its_bridges(river) }

  if count == 0 { return [] }
  main_course = meander(shape, :south, edit rng)
  var rivers: List<River> = [with_bridges(main_course, edit rng)]

  // The first tributary comes from the side that has more room.
  is_west_wider = 2 * main_course.sum(corner => corner.x) > shape.width() * main_course.size
  flows: [Flow; 2] = if is_west_wider { [:east, :west] } else { [:west, :east] }
  for flow in flows[..count - 1] {
    rivers.push(with_bridges(tributary(shape, flow, main_course, edit rng), edit rng))
  }

  rivers
}
