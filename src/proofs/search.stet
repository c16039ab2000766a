// Why each step of the search keeps every solution, and adds no false one.
part of search

proof fn too_few_votes(town: Town, race: Race, task: Task) {
  require race.households.fill(task.area) and not race.has_enough_votes(town.shape, task)
  claim is_impossible(town, race, task)

  prove every division: Division { not solves(town, race, task, division) } by {
    if rules.divides(town, task.area, division) {
      rules.seats_cost_votes(town, race.households, race.party, task.area, division)
    }
  }
}

proof fn nothing_left(town: Town, race: Race, task: Task) {
  require task.area == 0 and race.has_enough_votes(town.shape, task)
  claim every division: Division { solves(town, race, task, division) == (division.size == 0) }
}

proof fn first_step(town: Town, race: Race, task: Task, division: [Lots]) {
  require division.size > 0
  claim solves(town, race, task, division)
    == (rules.can_come_first(town, task.area, division[0])
      and solves(town, race, race.after_drawing(task, division[0]), division[1..]))

  election.seats_add(race.households, race.party, division)
}

proof fn every_first_step(town: Town, race: Race, task: Task) {
  require task.area != 0
  claim every division: Division {
    if solves(town, race, task, division) {
      division.size > 0
        and rules.can_come_first(town, task.area, division[0])
        and solves(town, race, race.after_drawing(task, division[0]), division[1..])
    }
  } by {
    first_step(town, race, task, division)
  }
}

proof fn completions_solve(town: Town, race: Race, task: Task, district: Lots, rests: [Division]) {
  require rules.can_come_first(town, task.area, district)
  require every rest in rests { solves(town, race, race.after_drawing(task, district), rest) }
  claim every division: Division {
    if is_led_by(district, rests, division) { solves(town, race, task, division) }
  } by {
    first_step(town, race, task, division)
  }
}
