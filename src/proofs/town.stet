// Why an area can be built one lot at a time just when its households can all walk to each other.
part of town

proof fn walk_shows_way(town: Town, area: Lots, walk: Walk, from: Lot, to: Lot) {
  require town.is_walk(area, walk.lots, from, to)
  claim town.can_walk(area, from, to)
}

// A walk can take one more step at either end, in any area that holds it and that step.
proof fn walk_extends(town: Town, inner: Lots, area: Lots, from: Lot, to: Lot, added: Lot) {
  require town.can_walk(inner, from, to) and lots.is_within(inner, area) and lots.has(area, added)
  claim town.can_walk(area, from, to)
  claim if town.joins(added, from) { town.can_walk(area, added, to) }
  claim if town.joins(added, to) { town.can_walk(area, from, added) }

  prove every lot: Lot {
    if lots.has(inner, lot) { lots.has(area, lot) }
  }

  prove every walk: Walk {
    if town.is_walk(inner, walk.lots, from, to) {
      town.can_walk(area, from, to)
        and (not town.joins(added, from) or town.can_walk(area, added, to))
        and (not town.joins(added, to) or town.can_walk(area, from, added))
    }
  } by {
    if town.joins(added, from) {
      walk_shows_way(town, area, Walk { lots: [added] + walk.lots }, added, to)
    }

    if town.joins(added, to) {
      walk_shows_way(town, area, Walk { lots: walk.lots + [added] }, from, added)
    }
  }
}

proof fn piece_extends(town: Town, area: Lots, added: Lot) {
  spec rest = lots.without(area, lots.only(added))

  require lots.has(area, added) and town.can_add(rest, added) and town.is_one_piece(rest)

  claim town.is_one_piece(area)

  prove every from: Lot {
    every to: Lot {
      if lots.has(area, from) and lots.has(area, to) { town.can_walk(area, from, to) }
    }
  } by {
    if from == added and to == added {
      walk_shows_way(town, area, Walk { lots: [added] }, added, added)
    } else if lots.first(rest & town.neighbors(added)) is some(neighbor) {
      prove lots.has(rest, neighbor) and lots.has(town.neighbors(added), neighbor)
      start = if from == added { neighbor } else { from }
      end = if to == added { neighbor } else { to }
      walk_extends(town, rest, area, start, end, added)
    }
  }
}

proof fn connected_is_one_piece(town: Town, area: Lots, size: Int) {
  require town.is_connected(area, size)
  claim town.is_one_piece(area) and lots.is_within(area, town.shape.all_lots())
  decreases size

  if size > 0 {
    prove every lot: Lot {
      if lots.has(area, lot)
          and town.can_add(lots.without(area, lots.only(lot)), lot)
          and town.is_connected(lots.without(area, lots.only(lot)), size - 1) {
        town.is_one_piece(area) and lots.is_within(area, town.shape.all_lots())
      }
    } by {
      connected_is_one_piece(town, lots.without(area, lots.only(lot)), size - 1)
      piece_extends(town, area, lot)
      lots.adding_stays_within(lots.without(area, lots.only(lot)), lot, town.shape.all_lots())
    }
  }
}

spec fn Town.can_grow(self, built: Lots, area: Lots) -> Bool {
  any lot: Lot {
    lots.has(area, lot) and not lots.has(built, lot) and @can_add(built, lot)
  }
}

// The first step that a walk takes out of `built` is to a lot that can be added to it.
proof fn walk_leaves(town: Town, built: Lots, area: Lots, walk: [Lot], from: Lot, to: Lot) {
  require town.is_walk(area, walk, from, to) and lots.is_within(area, town.shape.all_lots())
  require lots.has(built, from) and not lots.has(built, to)
  claim town.can_grow(built, area)

  if walk.find_where(lot => not lots.has(built, lot)) is some(at) {
    (inside, outside) = (walk[at - 1], walk[at])
    only_water_parts_neighbors(town, inside, outside)
    only_water_parts_neighbors(town, outside, inside)
    prove lots.has(built, inside) and lots.has(town.neighbors(outside), inside)
  }
}

// `built` is the part of the area that has been built so far.
proof fn one_piece_is_connected(town: Town, area: Lots, built: Lots, size: Int) {
  require town.is_one_piece(area) and lots.is_within(area, town.shape.all_lots())
  require size >= 0 and town.is_connected(built, size) and lots.is_within(built, area)
  claim town.is_connected(area, area.count_ones())
  decreases 64 - size

  if lots.first(lots.without(area, built)) is some(to) {
    if lots.first(built) is some(from) {
      prove lots.has(area, from)
      prove town.can_walk(area, from, to)
      prove every walk: Walk {
        if town.is_walk(area, walk.lots, from, to) { town.can_grow(built, area) }
      } by {
        walk_leaves(town, built, area, walk.lots, from, to)
      }
    }

    prove town.can_grow(built, area)
    prove every lot: Lot {
      if lots.has(area, lot) and not lots.has(built, lot) and town.can_add(built, lot) {
        town.is_connected(area, area.count_ones())
      }
    } by {
      lots.adding_is_undone(built, lot)
      lots.adding_stays_within(built, lot, area)
      one_piece_is_connected(town, area, built | lots.only(lot), size + 1)
    }
  } else {
    prove built == area
  }
}
