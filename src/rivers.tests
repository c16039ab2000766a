import random

test "rivers run unbroken between lots, and each has a bridge" (
  shape: Shape,
  count: RiverCount,
  seed: u32,
) {
  var rng = random.new(seed)
  rivers = generate(shape, count, edit rng)
  expect rivers.size == count
  for river in rivers {
    expect river.any(stretch => stretch.has_bridge)
    for at, stretch in river {
      expect lots.list(shape.all_lots()).count(lot => stretch.runs_beside(lot)) == 2
      if at > 0 { expect stretch.from == river[at - 1].to }
    }
  }
}

test "the main river crosses the town, and the others flow into it" (shape: Shape, seed: u32) {
  var rng = random.new(seed)
  rivers = generate(shape, 3, edit rng)
  expect rivers[0][0].from.y == 0 and rivers[0].last()?.to.y == shape.height()
  expect [rivers[1][0].from.x, rivers[2][0].from.x].sorted() == [0, shape.width()]
  for river in rivers[1..] {
    expect rivers[0].any(stretch => river.last()?.to == stretch.to)
  }
}

// Otherwise the sheet could show a bridge that the search takes for water.
test "no stretch of river lies on top of another" (shape: Shape, count: RiverCount, seed: u64) {
  var rng = random.new(seed)
  middles = generate(shape, count, edit rng).flat_map(river => {
    river.map(stretch => (stretch.from.x + stretch.to.x, stretch.from.y + stretch.to.y))
  })

  expect Set.of(middles).size == middles.size
}
