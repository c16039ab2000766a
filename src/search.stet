// Finds the divisions of a town: all of them, or those in which one party wins most districts.
import ./election { Households, Party }
import ./lots { Lot, Lots }
import ./rules { Division }
import ./shape { Shape }
import ./town { Town }

part proofs/search

// A town's possible districts, filed by their first lots.
pub type Catalog { pub readonly town: Town, starting_at: List<List<Lots>> }
  claim @starting_at.size == 64
  claim every lot, districts in @starting_at {
    every area: Lots {
      districts.has(area) == (@town.is_district(area) and lots.first(area) == lot)
    }
  }
  claim every districts in @starting_at { rules.has_no_repeats(districts) }

pub fn Catalog.new(take town: Town) -> Catalog {
  claim result.town == old town

  districts = town.possible_districts()
  starting_at = List.filled_by(64, lot => districts.filter(district => lots.first(district) == lot))
  Catalog { town, starting_at }
}

data Race { households: Households, party: Party }

// What's left of the job: to divide `area` so that the party wins at least `seats` districts in it.
data Task { area: Lots, seats: Size }

fn Race.has_enough_votes(self, shape: Shape, task: Task) -> Bool {
  @households.votes(@party, task.area) >= task.seats * shape.votes_to_win()
}

fn Race.after_drawing(self, task: Task, district: Lots) -> Task {
  is_needed_win = task.seats > 0 and @households.winner(district) == @party
  Task { area: lots.without(task.area, district), seats: task.seats - Int(is_needed_win) }
}

spec fn solves(town: Town, race: Race, task: Task, districts: [Lots]) -> Bool {
  rules.divides(town, task.area, districts)
    and race.households.seats(race.party, districts) >= task.seats
}

spec fn is_impossible(town: Town, race: Race, task: Task) -> Bool {
  every division: Division { not solves(town, race, task, division) }
}

// Some district has to hold the area's first lot, so this tries each one that could.
fn Catalog.solve(
  self,
  race: Race,
  task: Task,
  limit: Int,
  edit dead_ends: Set<Task>,
) -> List<Division> {
  proved require limit > 0 and race.households.fill(task.area)
  proved require every dead_end in dead_ends { is_impossible(@town, race, dead_end) }
  claim every dead_end in dead_ends { is_impossible(@town, race, dead_end) }
  claim every division in result { solves(@town, race, task, division) }
  claim rules.has_no_repeats(result)
  claim if result.size < limit {
    every division: Division {
      if solves(@town, race, task, division) { result.has(division) }
    }
  }

  if not race.has_enough_votes(@town.shape, task) {
    proof too_few_votes(@town, race, task)
    return []
  }

  if dead_ends.has(task) { return [] }
  first = lots.first(task.area) else {
    proof nothing_left(@town, race, task)
    return [[]]
  }

  var found = List<Division>()
  candidates = @starting_at[first]
  proof every_first_step(@town, race, task)
  for at, district in candidates {
    invariant rules.has_no_repeats(found)
    invariant every division in found { division.size > 0 and candidates[..at].has(division[0]) }
    invariant every division: Division {
      if solves(@town, race, task, division)
          and division.size > 0
          and candidates[..at].has(division[0]) {
        found.has(division)
      }
    }

    if not lots.is_within(district, task.area) { continue }
    rests = @solve(race, race.after_drawing(task, district), limit - found.size, edit dead_ends)
    prove rules.can_come_first(@town, task.area, district)
    found.append(each_led_by(district, rests))
    if found.size >= limit { return found }
  }

  if found.is_empty() { dead_ends.add(task) }
  found
}

fn each_led_by(district: Lots, rests: [Division]) -> List<Division> {
  claim every division in result { is_led_by(district, rests, division) }
  claim if rules.has_no_repeats(rests) { rules.has_no_repeats(result) }
  claim every division: Division {
    if is_led_by(district, rests, division) { result.has(division) }
  }

  rests.map(rest => [district] + rest)
}

spec fn is_led_by(district: Lots, rests: [Division], division: [Lots]) -> Bool {
  division.size > 0 and division[0] == district and any rest in rests { rest == division[1..] }
}

// Returns the divisions in which `party` wins most districts, and stops once it has `limit`.
pub fn Catalog.divisions_won_by(
  self,
  party: Party,
  households: Households,
  limit: Int,
) -> List<Division> {
  require limit > 0 and households.fill(@town.shape.all_lots())
  claim every division in result { rules.is_win_for(party, @town, households, division) }
  claim if result.size < limit {
    every division: Division {
      if rules.is_win_for(party, @town, households, division) { result.has(division) }
    }
  }

  var dead_ends = Set<Task>()
  task = Task { area: @town.shape.all_lots(), seats: @town.shape.seats_to_win() }
  @solve(Race { households, party }, task, limit, edit dead_ends)
}

// Returns the town's divisions, whoever wins them, and stops once it has `limit`.
pub fn Catalog.divisions(self, limit: Int) -> List<Division> {
  require limit > 0
  claim rules.are_different_divisions(@town, result)
  claim if result.size < limit { rules.has_every_division(@town, result) }

  // With no seats to win, it doesn't matter who lives where.
  area = @town.shape.all_lots()
  race = Race { households: Households { purple: 0, gold: area }, party: :gold }
  var dead_ends = Set<Task>()
  @solve(race, Task { area, seats: 0 }, limit, edit dead_ends)
}
