// Judges where things are on the pages, by numbers of its own and not those of layout.stet.
import ./answers
import ./areas { Area }
import ./class_set { Entry }
import ./key
import ./maker { Recipe }
import ./marks { Mark }
import ./puzzle { Puzzle }
import ./reader
import ./samples
import ./sheet

const longest_recipe = "districts --districts 7 --size 7 --rivers 3 --seed 18446744073709551615"
const longest_foot = "{longest_recipe} --example"
const longest_set_foot = "{longest_recipe} --level medium --count 40 --example"

fn pages_of(puzzle: Puzzle) -> List<Text> {
  seed = u64.max_value()
  var pages: List<Text> = [
    sheet.draw(puzzle.town, puzzle.households, seed, longest_foot),
    key.draw(puzzle, seed, longest_foot),
  ]
  for example in samples.district_of_each_result(puzzle) {
    pages.push(sheet.draw(puzzle.town, puzzle.households, seed, longest_foot, example))
  }

  pages
}

fn full_page_of_answers(puzzle: Puzzle) -> Text {
  recipe = Recipe { shape: puzzle.town.shape, rivers: 3, seed: u64.max_value() }
  answers.draw(List.filled(6, Entry { recipe, puzzle }), longest_set_foot)[0]
}

test "text stays inside the margins, and overlaps no map, table or other text" {
  set_time_limit(120s)
  puzzle = samples.each_puzzle()
  for page in pages_of(puzzle) + [full_page_of_answers(puzzle)] {
    painted = marks.on(page)
    paper = painted[0].area
    margins = Area { left: 60.0, top: 60.0, right: paper.right - 60.0, bottom: paper.bottom - 40.0 }
    for at, text in painted {
      // The districts' letters are part of their map.
      if text.words is none or text.group == "map" { continue }
      expect margins.holds(text.area)

      // A table's cell lies on its row's stripe, which is the last shape before it.
      stripe = if text.group == "row" {
        painted[..at].find_last_where(mark => mark.words is none)
      } else {
        none
      }

      if stripe is some(under) { expect painted[under].area.holds(text.area) }
      var hits = List<Mark>()
      for index, other in painted {
        if index == 0 or index == at or index == stripe { continue }
        if other.area.overlaps(text.area) { hits.push(other) }
      }

      expect (text.words, hits) == (text.words, [])
    }
  }
}

test "the maps on a page of answers stay inside the margins, apart, and by their headings" {
  set_time_limit(120s)
  painted = marks.on(full_page_of_answers(samples.each_puzzle()))
  results = painted.filter(mark => (mark.words else "").starts_with("Districts won"))
  borders =
    painted.filter(mark => mark.tag.starts_with("rect ") and mark.tag.contains(`stroke-width="3"`))
  expect borders.size == 6
  for at, border in borders {
    expect Area { left: 60.0, top: 60.0, right: 790.0, bottom: 1060.0 }.holds(border.area)
    expect not borders[..at].any(other => other.area.overlaps(border.area))
    expect 0.0 < border.area.top - results[at].area.bottom < 10.0
  }
}

test "the town's name is large and bold, at the top of the sheet and the key" {
  page = each(pages_of(samples.make(5, 5, rivers: 2, seed: 1)))
  [name] = marks.on(page).filter(mark => mark.words == "Town 18446744073709551615")
    else panic("expected one name")
  expect name.area.bottom < 100.0 and name.area.bottom - name.area.top > 20.0
  expect name.tag.contains(`font-weight="bold"`)
}

test "a river ends at the border of the sheet's map, for 5 districts of 6 with seed 7" {
  puzzle = samples.make(5, 6, rivers: 3, seed: 7)
  map = marks.on(sheet.draw(puzzle.town, puzzle.households, 17, ""))
    .filter(mark => mark.group == "map")
  water = map.first_where(mark => mark.tag.contains(`class="rivers"`)) else panic("no river")
  border = map[map.size - 1]
  expect border.area.top <= water.area.top and water.area.bottom <= border.area.bottom
}

// White counts too, since what it's painted over can show at its edge.
test "a map paints nothing outside its border, and cuts off nothing inside it" {
  set_time_limit(120s)
  puzzle = samples.each_puzzle()
  for map in pages_of(puzzle).flat_map(page => reader.maps(page)) {
    painted = marks.on("<svg{map}</svg>")
    border = painted[painted.size - 1]
    expect border.tag.starts_with("rect ") and border.tag.contains(`stroke-width="3"`)

    // The border's line is 3 wide, and lies half outside the town.
    scale = (border.area.right - border.area.left) / F64(100 * puzzle.town.shape.width() + 3)
    land = border.area.shrunk(3.0 * scale)
    for mark in painted {
      expect border.area.holds(mark.area)
      if mark.window is some(window) { expect window.holds(land) }
    }
  }
}
