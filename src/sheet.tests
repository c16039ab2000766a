import ./maker { Recipe }
import ./model
import ./reader { between, numbers }
import ./shape { Shape }

test "the sheet shows the puzzle's town and its goal" {
  puzzle = reader.each_puzzle()
  page = draw(puzzle, "how to make it again")
  reader.expect_page(page, "how to make it again")
  [map] = reader.maps(page) else panic("expected one map")
  reader.expect_town(map, puzzle)

  Shape { districts, district_size } = puzzle.town.shape
  expect page.contains("{districts} districts of {district_size} households")
  expect page.contains(
    "Purple, the smaller party, wins at least {[2, 3, 3, 4, 4][districts - 3]} of them"
  )
  expect page.contains("only at a bridge") == (puzzle.town.rivers.size > 0)

  purple = model.homes_in(puzzle.households.purple).size
  expect page.contains("Purple: {purple} households")
  expect page.contains("Gold: {districts * district_size - purple} households")
}

test "in the legend, each party's name stands just right of its own house" {
  shape = Shape { districts: 7, district_size: 4 }
  page = draw(maker.make(Recipe { shape, rivers: 2, seed: 1 }), "")
  below_map = between(page, "</svg>", "</svg>")[0]
  (party, label) = each(("purple", "Purple: 13 households"), ("gold", "Gold: 15 households"))
  [house] = reader.places(below_map, "house {party}") else panic("expected one house")
  [text] = between(below_map, "<text", "</text>").filter(text => text.ends_with(">{label}"))
    else panic("expected one label")
  expect 25 < numbers(text)[0] - house[0] < 60 and (numbers(text)[1] - house[1]).abs() < 20
}
