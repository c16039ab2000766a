// Reads a drawn page or map back, so that tests judge what's on the page.
import ./model { Home }
import ./puzzle { Puzzle }

// Returns each piece of `text` that follows an `opening`, as far as the next `closing`.
pub fn between(text: Str, opening: Str, closing: Str) -> List<Text> {
  var pieces = List<Text>()
  for at, piece in text.split_text(opening).list() {
    if at > 0 { pieces.push(piece.cut_text(closing).0) }
  }

  pieces
}

const separators = ascii_set_where(c => not c.is_digit() and c != '-')

pub fn numbers(text: Str) -> List<Int> {
  text.split_in(separators).filter_map(word => word.to_int())
}

// A browser shows an error in place of a page whose tags don't pair up.
pub fn expect_page(page: Str, foot: Str) {
  expect_houses_show_their_party(page)
  var open = List<Text>()
  for tag in between(page, "<", ">") {
    if tag.strip_prefix("/") is some(name) {
      expect open.pop() == name
    } else if not tag.ends_with("/") {
      open.push(tag.cut(' ').0)
    }
  }

  expect open.is_empty() and page.starts_with("<svg ") and page.contains(">{foot}</text>")
}

// A map has an <svg> of its own for the water, so it ends at the second closing tag.
pub fn maps(page: Str) -> List<Text> {
  between(page, `<svg class="map"`, `<svg class="map"`)
    .map(rest => { rest.split_text("</svg>").list()[..2].join("</svg>") })
}

// Returns what a map draws, to compare it with one that's placed elsewhere on its page. So the
// frame is left out, and each group of this class is replaced by what `rewrite` makes of it.
pub fn unframed(map: Str, class: Str, rewrite: fn(Str) -> Text) -> Text {
  view = map.cut_text("viewBox").1 else panic("no view")
  pieces = view.split_text("<g class=\"{class}\"").list()
  var drawn: Text = pieces[0]
  for piece in pieces[1..] {
    (group, some(rest)) = piece.cut_text("</g>") else panic("an unfinished group")
    drawn += "{rewrite(group)}{rest}"
  }

  drawn
}

pub fn places(map: Str, class: Str) -> List<List<Int>> {
  between(map, "class=\"{class}\" transform=\"translate(", ")").map(place => numbers(place))
}

fn square_of(home: Home) -> List<Int> { [100 * home.x, 100 * home.y, 100, 100] }
fn center(home: Home) -> List<Int> { [100 * home.x + 50, 100 * home.y + 50] }

// Each party's houses are all alike, in its own color and not the other's.
fn expect_houses_show_their_party(page: Str) {
  for (party, color, other) in [("purple", "#63339c", "#f8c93c"), ("gold", "#f8c93c", "#63339c")] {
    looks = between(page, "class=\"house {party}\"", "</g>").map(house => house.cut(')').1 else "")
    expect looks.all(look => look == looks[0])
    expect looks[0].contains(color) and not looks[0].contains(other)
  }
}

pub fn expect_town(map: Str, puzzle: Puzzle) {
  homes = model.all_homes(puzzle.town)
  ground = between(between(map, "<g ", "</g>")[0], "<rect", ">").map(square => numbers(square))
  expect ground == homes.map(square_of)

  last = homes[homes.size - 1]
  [left, top, width, height] = numbers(between(map, `viewBox="`, `"`)[0]) else panic("no view")
  expect left <= 0 and left + width >= 100 * (last.x + 1)
  expect top <= 0 and top + height >= 100 * (last.y + 1)

  expect places(map, "house purple") == model.homes_in(puzzle.households.purple).map(center)
  expect places(map, "house gold") == model.homes_in(puzzle.households.gold).map(center)

  courses = between(between(map, `class="rivers" d="`, `"`)[0], "M", "M")
  expect courses.size == puzzle.town.rivers.size
  var bridges = List<List<Int>>(), turns = List<Int>()
  for index, river in puzzle.town.rivers {
    corners = courses[index].split('L').map(leg => numbers(leg)[..2].map(n => (n + 50) / 100))
    expect corners.size == river.size + 1
    for at, stretch in river {
      (from, to) = (stretch.from, stretch.to)
      expect corners[at] == [from.x, from.y] and corners[at + 1] == [to.x, to.y]
      if stretch.has_bridge {
        bridges.push([50 * (from.x + to.x), 50 * (from.y + to.y)])
        turns.push(if from.y == to.y { 90 } else { 0 })
      }
    }
  }

  expect places(map, "bridge") == bridges

  // A bridge's rails run from west to east, so it's turned to cross a river that does too.
  for at, bridge in between(map, `class="bridge"`, "</g>") {
    rails = between(bridge, `<path d="`, `"`)[1]
    expect rails.count("H") == 2 and not rails.contains("V")
    expect numbers(between(bridge, "rotate(", ")")[0]) == [turns[at]]
  }
}

// Returns the words of each piece of text, in the order in which they're drawn.
pub fn wording(page: Str) -> List<Text> {
  between(page, "<text", "</text>").map(text => text.cut('>').1 else panic("an unfinished tag"))
}

// Returns the squares that are shaded, each of which has to be shaded whole.
pub fn gray_homes(page: Str) -> List<Home> {
  squares = between(page, `class="shading"`, "</g>").flat_map(group => between(group, "<rect", ">"))
  squares.map(square => {
    home = Home { x: numbers(square)[0] / 100, y: numbers(square)[1] / 100 }
    expect numbers(square) == square_of(home)
    home
  })
}
