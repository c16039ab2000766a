// Reads the districts' patches back from a drawn map, and judges the ground that they cover.
import random
import ./areas { Area, spanning }
import ./election { Households }
import ./key
import ./model { Home }
import ./patches
import ./reader { between, numbers }
import ./rivers { Corner, RiverCount, Stretch }
import ./samples
import ./shape { Shape }
import ./town { Town }

fn between_middles(a: Home, b: Home) -> Area {
  spanning(100 * a.x + 50, 100 * a.y + 50, 100 * b.x + 50, 100 * b.y + 50)
}

fn middle_of(home: Home) -> Area { between_middles(home, home) }

fn blocks_in(group: Str) -> List<Area> {
  between(group, "<rect", "/>").map(rect => {
    [x, y, width, height, _] = numbers(rect) else panic("not a rounded rectangle")
    spanning(x, y, x + width, y + height)
  })
}

// `inked` is all that the patch paints, with its outline.
fn expect_to_keep_out(town: Town, district: [Home], inked: [Area]) {
  homes = model.all_homes(town)
  land = between_middles(homes[0], homes[homes.size - 1]).grown(50.0)
  expect inked.all(block => land.holds(block))
  for home in homes {
    expect district.has(home) == inked.any(block => block.touches(middle_of(home).grown(50.0)))
  }

  // Where it's over a river, it's within 18 of a bridge's middle, which is between the rails.
  for stretch in town.rivers.flat_map(river => river) {
    (from, to) = (stretch.from, stretch.to)
    open = if stretch.has_bridge { 32 } else { 100 }
    for (end, toward) in [(from, to), (to, from)] {
      (x, y) = (100 * end.x, 100 * end.y)
      water = spanning(x, y, x + open * (toward.x - end.x), y + open * (toward.y - end.y))
      expect not inked.any(block => block.touches(water))
    }
  }
}

fn expect_one_piece(town: Town, district: [Home], filled: [Area]) {
  // With no rivers at all, a step is just a shared side.
  dry = Town { ..town, rivers: [] }
  for home in district {
    expect filled.any(block => block.holds(middle_of(home).grown(35.0)))
    for other in district.filter(other => model.can_step(dry, home, other)) {
      path = between_middles(home, other).grown(10.0)
      expect filled.any(block => block.holds(path)) == model.can_step(town, home, other)
    }

    // There's no hole where four of its squares meet, unless a river runs through that corner.
    (x, y) = (home.x + 1, home.y + 1)
    is_inside = [Home { x, y: home.y }, Home { x: home.x, y }, Home { x, y }].all(
      other => district.has(other)
    )
    is_wet = town.rivers.any(river => river.any(stretch => (stretch.to.x, stretch.to.y) == (x, y)))
    corner = spanning(100 * x, 100 * y, 100 * x, 100 * y).grown(10.0)
    expect filled.any(block => block.holds(corner)) == (is_inside and not is_wet)
  }
}

fn expect_patches(map: Str, town: Town, division: [u64]) {
  // Each patch is an outline, which the tint is painted over, and then its letters.
  drawn = between(map, `<g stroke="#2b2b33" stroke-width=`, `class="labels"`)
  expect drawn.size == division.size
  for at, patch in drawn {
    (outline, some(tint)) = patch.cut_text(`class="patch"`) else panic("no tint")
    filled = blocks_in(tint)
    expect blocks_in(outline) == filled

    district = model.homes_in(division[at])
    line_width = numbers(outline)[0]
    expect line_width > 0
    expect_to_keep_out(
      town,
      district,
      filled.map(block => block.grown(F64(line_width.ceil_div(2)))),
    )
    expect_one_piece(town, district, filled)
  }
}

test "on the key, each patch covers its district alone, and crosses only at bridges" {
  puzzle = samples.each_puzzle()
  [answer, opposite] = reader.maps(key.draw(puzzle, 17, "")) else panic("expected two maps")
  for (map, division) in [(answer, puzzle.answer), (opposite, puzzle.opposite)] {
    expect_patches(map, puzzle.town, division)

    // The patches are painted over the ground and the water, and the houses over them.
    (below, some(above)) = map.cut_text(`class="patch"`) else panic("no patch")
    expect not below.contains(`class="house`)
    expect not above.contains(`class="bridge"`) and not above.contains(`class="rivers"`)
    expect not (above.cut_text(`class="house`).1 else "").contains(`class="patch"`)
  }
}

// Keys seldom have a district that wraps around a river, or lies on both banks with no bridge.
test "so does the patch of any other district" (shape: Shape, count: RiverCount, seed: u64) {
  var rng = random.new(seed)
  town = Town { shape, rivers: rivers.generate(shape, count, edit rng) }
  households = Households { purple: 0, gold: shape.all_lots() }
  for district in rng.sample(town.possible_districts(), 30) {
    expect_patches(patches.draw(town, households, [district]).text(), town, [district])
  }
}

test "a patch leaves the water bare between two bridges that it crosses side by side" {
  river = List.filled_by(3, y => Stretch(Corner { x: 1, y }, Corner { x: 1, y: y + 1 }, y < 2))
  town = Town { shape: Shape { districts: 3, district_size: 4 }, rivers: [river] }
  households = Households { purple: 0, gold: town.shape.all_lots() }
  expect_patches(patches.draw(town, households, [0x03_03]).text(), town, [0x03_03])
}
