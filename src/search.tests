import random
import ./model
import ./rivers { RiverCount }

fn divisions_of_square(side: Int, limit: Int) -> List<Division> {
  shape = Shape { districts: side, district_size: side }
  households = Households { purple: 0, gold: shape.all_lots() }
  Catalog(Town { shape, rivers: [] }).divisions_won_by(:gold, households, limit)
}

// These are the published counts, which are sequence A172477 in the OEIS.
test "a square without rivers has the known number of divisions" {
  (side, expected) = each((3, 10), (4, 117), (5, 4006), (6, 451_206))
  expect divisions_of_square(side, 1_000_000).size == expected
}

expect divisions_of_square(4, 7) == divisions_of_square(4, 1000)[..7]

test "it finds just the divisions that the model says are won" (count: RiverCount, seed: u32) {
  shape = each(Shape { districts: 3, district_size: 4 }, Shape { districts: 4, district_size: 3 })
  var rng = random.new(seed)
  town = Town { shape, rivers: rivers.generate(shape, count, edit rng) }
  purple = rng.next() & shape.all_lots()
  households = Households { purple, gold: shape.all_lots() ^ purple }
  divisions = model.divisions(town, model.all_homes(town))
  for (party, voters) in [(Party.purple, households.purple), (Party.gold, households.gold)] {
    expected = divisions.filter(division => model.wins_most(model.homes_in(voters), division))
    found = Catalog(town)
      .divisions_won_by(party, households, 1000)
      .map(division => division.map(model.homes_in))
    expect found.size == expected.size and Set.of(found) == Set.of(expected)
  }
}
