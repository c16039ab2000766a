// Finds the divisions of a town in which one party wins most of the districts.
import ./election { Households, Party }
import ./lots { Lots }
import ./rules { Division }
import ./shape { Shape }
import ./town { Town }

// A town's possible districts, filed by their first lots.
pub type Catalog { pub readonly town: Town, starting_at: List<List<Lots>> }

pub fn Catalog.new(take town: Town) -> Catalog {
  districts = town.possible_districts()
  starting_at = List.filled_by(64, lot => districts.filter(district => lots.first(district) == lot))
  Catalog { town, starting_at }
}

data Race { households: Households, party: Party }

// What's left of the job: to divide `area` so that the party wins at least `seats` districts in it.
data Task { area: Lots, seats: Size }

fn Race.has_enough_votes(self, shape: Shape, task: Task) -> Bool {
  @households.votes(@party, task.area) >= task.seats * shape.votes_to_win()
}

fn Race.after_drawing(self, task: Task, district: Lots) -> Task {
  is_needed_win = task.seats > 0 and @households.winner(district) == @party
  Task { area: lots.without(task.area, district), seats: task.seats - Int(is_needed_win) }
}

// Some district has to hold the area's first lot, so this tries each one that could.
fn Catalog.solve(
  self,
  race: Race,
  task: Task,
  limit: Int,
  edit dead_ends: Set<Task>,
) -> List<Division> {
  if not race.has_enough_votes(@town.shape, task) or dead_ends.has(task) { return [] }
  first = lots.first(task.area) else return [[]]
  var found = List<Division>()
  for district in @starting_at[first] {
    if not lots.is_within(district, task.area) { continue }
    rests = @solve(race, race.after_drawing(task, district), limit - found.size, edit dead_ends)
    for rest in rests { found.push([district] + rest) }
    if found.size >= limit { return found }
  }

  if found.is_empty() { dead_ends.add(task) }
  found
}

// Returns the divisions in which `party` wins most districts, and stops once it has `limit`.
pub fn Catalog.divisions_won_by(
  self,
  party: Party,
  households: Households,
  limit: Int,
) -> List<Division> {
  require limit > 0

  var dead_ends = Set<Task>()
  task = Task { area: @town.shape.all_lots(), seats: @town.shape.seats_to_win() }
  @solve(Race { households, party }, task, limit, edit dead_ends)
}
