// Why the cuts that the sheet allows are just the divisions, in some order.
part of rules

proof fn cut_without(town: Town, area: Lots, districts: [Lots], at: Int) {
  require is_cut(town, area, districts) and 0 <= at < districts.size
  claim lots.is_within(districts[at], area)
  claim is_cut(town, lots.without(area, districts[at]), districts.without(at))

  prove every lot: Lot {
    districts.without(at).count(district => lots.has(district, lot))
        + Int(lots.has(districts[at], lot))
      == districts.count(district => lots.has(district, lot))
  }

  prove every lot: Lot {
    if lots.has(districts[at], lot) { lots.has(area, lot) }
  }

  if lots.first(lots.without(districts[at], area)) is some(stray) {
    prove lots.has(districts[at], stray) and not lots.has(area, stray)
  }
}

// So a search of the divisions misses no cut that a student could draw.
proof fn every_cut_is_a_division(town: Town, area: Lots, districts: [Lots]) {
  require is_cut(town, area, districts) and lots.is_within(area, town.shape.all_lots())
  claim divides(town, area, in_order(area, districts))
  decreases districts.size

  if lots.first(area) is some(first) {
    if districts.find_where(district => lots.has(district, first)) is some(holder) {
      cut_without(town, area, districts, holder)
      prove lots.first(districts[holder]) == first
    }

    if districts.find_where(district => lots.first(district) == lots.first(area)) is some(at) {
      cut_without(town, area, districts, at)
      prove lots.is_within(districts[at], town.shape.all_lots())
      town.districts_are_the_walkable_areas(districts[at])
      prove can_come_first(town, area, districts[at])
      every_cut_is_a_division(town, lots.without(area, districts[at]), districts.without(at))
    }
  } else if districts.size > 0 {
    cut_without(town, area, districts, 0)
  }
}

proof fn every_division_is_a_cut(town: Town, area: Lots, districts: [Lots]) {
  require divides(town, area, districts)
  claim is_cut(town, area, districts)

  districts_are_equal_and_connected(town, area, districts)
  prove every district in districts { town.is_one_piece(district) } by {
    town.districts_are_the_walkable_areas(district)
  }

  prove every lot: Lot {
    districts.count(district => lots.has(district, lot)) == Int(lots.has(area, lot))
  } by {
    each_household_is_in_one_district(town, area, districts, lot)
  }
}
