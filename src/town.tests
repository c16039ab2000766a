import random
import ./model
import ./rivers { Corner, RiverCount, Stretch }

test "a river parts two lots unless it has a bridge there" {
  has_bridge = each(false, true)
  stretch = Stretch(Corner { x: 1, y: 0 }, Corner { x: 1, y: 1 }, has_bridge)
  town = Town { shape: Shape { districts: 3, district_size: 3 }, rivers: [[stretch]] }
  expect town.joins(lots.at(0, 0), lots.at(1, 0)) == has_bridge
  expect town.joins(lots.at(0, 0), lots.at(0, 1)) and town.joins(lots.at(0, 1), lots.at(1, 1))
  expect not town.joins(lots.at(0, 1), lots.at(1, 2))
}

test "the bottom of a column isn't joined to the top of the next" {
  town = Town { shape: Shape { districts: 7, district_size: 7 }, rivers: [] }
  expect not town.joins(lots.at(0, 7), lots.at(1, 0))
}

test "the possible districts are the connected subsets" (count: RiverCount, seed: u32) {
  shape = each(Shape { districts: 3, district_size: 4 }, Shape { districts: 5, district_size: 3 })
  var rng = random.new(seed)
  town = Town { shape, rivers: rivers.generate(shape, count, edit rng) }
  expected = model.subsets(model.all_homes(town), shape.district_size)
    .filter(homes => model.is_connected(town, homes))
  listed = town.possible_districts().map(model.homes_in)
  expect listed.size == expected.size and Set.of(listed) == Set.of(expected)
}
