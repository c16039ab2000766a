// A slow and obvious model of the puzzle's rules, written from the spec. It reads the program's
// records, but calls none of its functions.
import ./town { Town }

pub data Home { x: Int, y: Int }

pub fn homes_in(set: u64) -> List<Home> {
  var homes = List<Home>()
  for bit in 0..64 {
    if ((set >> bit) & 1) == 1 { homes.push(Home { x: bit / 8, y: bit % 8 }) }
  }

  homes
}

pub fn all_homes(town: Town) -> List<Home> {
  sides = [town.shape.districts, town.shape.district_size].sorted()
  homes_in(u64.max_value()).filter(home => home.x < sides[1] and home.y < sides[0])
}

// A step crosses a stretch of river if their midpoints are the same.
pub fn can_step(town: Town, a: Home, b: Home) -> Bool {
  if not [(0, 1), (1, 0), (0, -1), (-1, 0)].has((a.x - b.x, a.y - b.y)) { return false }
  for river in town.rivers {
    for stretch in river {
      middle = (stretch.from.x + stretch.to.x, stretch.from.y + stretch.to.y)
      if middle == (a.x + b.x + 1, a.y + b.y + 1) { return stretch.has_bridge }
    }
  }

  true
}

// Two of the homes face each other across water, with no bridge between them.
pub fn has_river_inside(town: Town, homes: [Home]) -> Bool {
  homes.any(a => homes.any(b => {
    (a.x - b.x).abs() + (a.y - b.y).abs() == 1 and not can_step(town, a, b)
  }))
}

pub fn is_connected(town: Town, homes: [Home]) -> Bool {
  var reached: List<Home> = [homes[0]]
  while homes.first_where(home => {
    not reached.has(home) and reached.any(other => can_step(town, home, other))
  }) is some(next) {
    reached.push(next)
  }

  reached.size == homes.size
}

pub fn subsets(homes: [Home], size: Int) -> List<List<Home>> {
  if size == 0 { return [[]] }
  var found = List<List<Home>>()
  for at, first in homes {
    for rest in subsets(homes[at + 1..], size - 1) { found.push([first] + rest) }
  }

  found
}

// Returns every way to cut `homes` into connected districts of the town's size.
pub fn divisions(town: Town, homes: [Home]) -> List<List<List<Home>>> {
  if homes.is_empty() { return [[]] }
  var found = List<List<List<Home>>>()
  for others in subsets(homes[1..], town.shape.district_size - 1) {
    district: List<Home> = [homes[0]] + others
    if not is_connected(town, district) { continue }
    for rest in divisions(town, homes.filter(home => not district.has(home))) {
      found.push([district] + rest)
    }
  }

  found
}

pub fn seats(voters: [Home], division: [List<Home>]) -> Int {
  division.count(district => 2 * district.count(home => voters.has(home)) > district.size)
}

pub fn wins_most(voters: [Home], division: [List<Home>]) -> Bool {
  2 * seats(voters, division) > division.size
}

// How many sides of these homes' squares aren't shared with another of them.
pub fn outline(homes: [Home]) -> Int {
  homes.sum(home => {
    [(0, 1), (1, 0), (0, -1), (-1, 0)].count(((x, y)) => not homes.has(Home {
      x: home.x + x,
      y: home.y + y,
    }))
  })
}
