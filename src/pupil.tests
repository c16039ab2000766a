// Solves a puzzle as a careful pupil would, by what the sheet's words allow and no more, and holds
// the key's words to what the pupil could hand in.
import ./key
import ./lots { Lots }
import ./model
import ./puzzle { Puzzle }
import ./reader { between, numbers }
import ./rules { Division }
import ./samples
import ./sheet
import ./town { Town }

// Every division of a town up to this size is tried. In a larger one, only the key's answer is.
const most_households_searched = 28

data Reading {
  districts: Int,
  district_size: Int,
  to_win: Int,
  rivers_block: Bool,
  rivers_may_be_inside: Bool,
}

fn read_sheet(puzzle: Puzzle) -> Reading {
  words = reader.wording(sheet.draw(puzzle.town, puzzle.households, 17, "")).join(" ")
  [districts, district_size, to_win] =
    numbers(between(words, "Cut the town", ".")[0]) else panic("no goal")
  Reading {
    districts,
    district_size,
    to_win,
    rivers_block: words.contains("A district can cross a river only at a bridge."),
    rivers_may_be_inside: words.contains("A river may run through a district"),
  }
}

fn Reading.allowed_districts(self, town: Town) -> List<Lots> {
  land = if @rivers_block { town } else { Town { ..town, rivers: [] } }
  land.possible_districts().filter(district => {
    district.count_ones() == @district_size
      and (@rivers_may_be_inside or not model.has_river_inside(land, model.homes_in(district)))
  })
}

// Returns every way to cut `area` into districts from `allowed`.
fn divisions(area: Lots, allowed: [Lots]) -> List<Division> {
  if area == 0 { return [[]] }
  var found = List<Division>()
  for district in allowed {
    if district.trailing_zeros() != area.trailing_zeros() { continue }
    for rest in divisions(area ^ district, allowed.filter(other => (other & district) == 0)) {
      found.push([district] + rest)
    }
  }

  found
}

fn Reading.divisions_to_try(self, puzzle: Puzzle) -> List<Division> {
  var allowed = @allowed_districts(puzzle.town)
  if @districts * @district_size > most_households_searched {
    allowed.retain(district => puzzle.answer.has(district))
  }

  divisions(puzzle.town.shape.all_lots(), allowed).filter(division => division.size == @districts)
}

fn seats(voters: Lots, division: Division) -> Int {
  division.count(district => 2 * (voters & district).count_ones() > district.count_ones())
}

test "a pupil who follows the sheet's words finds exactly one answer, and it's the key's" {
  set_time_limit(120s)
  puzzle = samples.each_puzzle()
  reading = read_sheet(puzzle)
  found = reading.divisions_to_try(puzzle)
    .filter(division => seats(puzzle.households.purple, division) >= reading.to_win)
  expect found == [puzzle.answer]
}

test "the key's ways are the divisions that the sheet's words allow" {
  set_time_limit(120s)
  puzzle = samples.each_puzzle()
  if puzzle.town.shape.household_count() > most_households_searched { return }
  count = read_sheet(puzzle).divisions_to_try(puzzle).size
  stated = between(key.draw(puzzle, 17, ""), "can be cut in ", " ways")
  expect stated == [if count > 1000 { "over 1,000" } else { count.with_commas() }]
}

// A heading that gives no number just says that its party wins more districts than the other.
fn fits(heading: Str, ours: Lots, theirs: Lots, division: Division) -> Bool {
  match numbers(heading) {
    [to_win] => seats(ours, division) >= to_win
    else => seats(ours, division) > seats(theirs, division)
  }
}

test "the key's headings are true as written, and give the sheet's number to win" {
  set_time_limit(120s)
  puzzle = samples.each_puzzle()
  reading = read_sheet(puzzle)
  (purple, gold) = (puzzle.households.purple, puzzle.households.gold)
  [only_way, one_way] = reader.wording(key.draw(puzzle, 17, ""))
      .filter(text => text.contains(" way "))
    else panic("expected two headings")
  tried = reading.divisions_to_try(puzzle)
  expect tried.filter(division => fits(only_way, purple, gold, division)) == [puzzle.answer]
  expect fits(one_way, gold, purple, puzzle.opposite)
  expect numbers(only_way) == [reading.to_win] and numbers(one_way) == [reading.to_win]
}
