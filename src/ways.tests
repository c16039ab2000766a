import random
import ./model
import ./rivers { RiverCount }
import ./shape { Shape }
import ./town { Town }

// These are the published counts, which are sequence A172477 in the OEIS. The third is 4,006.
test "a square without rivers has the known number of ways" {
  (side, expected) =
    each((3, "10 ways"), (4, "117 ways"), (5, "over 1,000 ways"), (7, "over 1,000 ways"))
  town = Town { shape: Shape { districts: side, district_size: side }, rivers: [] }
  expect Ways.of(Catalog(town)).in_words() == expected
}

test "a town has as many ways as the model finds" (count: RiverCount, seed: u32) {
  shape = each(Shape { districts: 3, district_size: 5 }, Shape { districts: 5, district_size: 3 })
  var rng = random.new(seed)
  town = Town { shape, rivers: rivers.generate(shape, count, edit rng) }
  expect Ways.of(Catalog(town)) == :exactly(model.divisions(town, model.all_homes(town)).size)
}

expect Ways.exactly(each(2, 9)).level() == :easy
expect Ways.exactly(each(10, 49)).level() == :medium
expect Ways.exactly(each(50, 1000)).level() == :hard
expect Ways.over_most_counted.level() == :hard
expect Ways.exactly(1000).in_words() == "1,000 ways"
