// Why no step of the search loses a solution.
part of search

proof fn too_few_votes(town: Town, race: Race, task: Task) {
  require race.households.fill(task.area) and not race.has_enough_votes(town.shape, task)
  claim is_impossible(town, race, task)

  prove every division: Division { not solves(town, race, task, division) } by {
    if rules.divides(town, task.area, division) {
      rules.seats_cost_votes(town, race.households, race.party, task.area, division)
    }
  }
}

proof fn nothing_left(town: Town, race: Race, task: Task) {
  require task.area == 0 and race.has_enough_votes(town.shape, task)
  claim every division: Division { solves(town, race, task, division) == (division.size == 0) }
}

proof fn every_first_step(town: Town, race: Race, task: Task) {
  require task.area != 0
  claim every division: Division {
    if solves(town, race, task, division) {
      division.size > 0
        and rules.can_come_first(town, task.area, division[0])
        and solves(town, race, race.after_drawing(task, division[0]), division[1..])
    }
  }
}
