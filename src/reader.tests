// Reads a drawn map back, so that tests judge what's on the page.
import ./model { Home }
import ./puzzle { Puzzle }

// Returns each piece of `text` that follows an `opening`, as far as the next `closing`.
pub fn between(text: Str, opening: Str, closing: Str) -> List<Text> {
  var pieces = List<Text>()
  for at, piece in text.split_text(opening).list() {
    if at > 0 { pieces.push(piece.cut_text(closing).0) }
  }

  pieces
}

const separators = ascii_set_where(c => not c.is_digit())

pub fn numbers(text: Str) -> List<Int> {
  text.split_in(separators).filter_map(word => word.to_int())
}

pub fn maps(page: Str) -> List<Text> { between(page, `<svg class="map"`, "</svg>") }

fn places(map: Str, class: Str) -> List<List<Int>> {
  between(map, "class=\"{class}\" transform=\"translate(", ")").map(place => numbers(place))
}

fn center(home: Home) -> List<Int> { [100 * home.x + 50, 100 * home.y + 50] }

pub fn expect_town(map: Str, puzzle: Puzzle) {
  expect places(map, "house purple") == model.homes_in(puzzle.households.purple).map(center)
  expect places(map, "house gold") == model.homes_in(puzzle.households.gold).map(center)

  courses = between(between(map, `class="rivers" d="`, `"`)[0], "M", "M")
  expect courses.size == puzzle.town.rivers.size
  var bridges = List<List<Int>>()
  for index, river in puzzle.town.rivers {
    corners = courses[index].split('L').map(leg => numbers(leg)[..2].map(n => (n + 50) / 100))
    expect corners.size == river.size + 1
    for at, stretch in river {
      (from, to) = (stretch.from, stretch.to)
      expect corners[at] == [from.x, from.y] and corners[at + 1] == [to.x, to.y]
      if stretch.has_bridge { bridges.push([50 * (from.x + to.x), 50 * (from.y + to.y)]) }
    }
  }

  expect places(map, "bridge") == bridges
}
