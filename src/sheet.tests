import ./maker { Recipe }
import ./reader
import ./shape { Shape }

test "the sheet shows the puzzle's town and its goal" {
  shape = Shape { districts: 7, district_size: 4 }
  rivers = each(0..4)
  puzzle = maker.make(Recipe { shape, rivers, seed: each(1, 2, 3) })
  page = draw(puzzle, "")
  [map] = reader.maps(page) else panic("expected one map")
  reader.expect_town(map, puzzle)
  expect page.contains("7 districts of 4 households") and page.contains("at least 4 of them")
  expect page.contains("Purple: 13 households") and page.contains("Gold: 15 households")
  expect page.contains("only at a bridge") == (rivers > 0)
}
