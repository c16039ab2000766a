import ./maker { Recipe }
import ./marks
import ./reader { between }
import ./request { Request }
import ./samples

fn towns_on(page: Str) -> List<Text> { between(page, `class="answer"`, `class="answer"`) }

fn heading_of(shown: Str) -> List<Text> { reader.wording(shown.cut_text(`class="map"`).0) }

// The letters' size and exact places differ from the key's, so this keeps just each one's square.
fn drawing_of(map: Str) -> Text {
  reader.unframed(map, "labels", group => {
    between(group, "<text", "</text>")
      .map(label => "{reader.numbers(label).map(place => place / 100)} {label.cut('>').1 else ""}")
      .join(", ")
  })
}

test "a town has its name, and the key's level, ways, result and lettered answer" {
  set_time_limit(120s)
  puzzle = samples.each_puzzle()
  recipe = Recipe { shape: puzzle.town.shape, rivers: puzzle.town.rivers.size, seed: 17 }
  [page] = draw([Entry { recipe, puzzle }], "how to make it again") else panic("expected one page")
  reader.expect_page(page, "how to make it again")
  [shown] = towns_on(page) else panic("expected one town")
  key_page = key.draw(puzzle, 17, "")
  (level, ways) =
    (between(key_page, "Level: ", ".")[0], between(key_page, "be cut in ", ", and")[0])
  expect heading_of(shown) == [
    "Town 17",
    "Level: {level}, {ways}",
    "Districts won" + between(key_page, "Districts won", "<")[0],
  ]
  expect reader.maps(shown).map(map => drawing_of(map)) == [drawing_of(reader.maps(key_page)[0])]
}

test "the towns are six to a page, in reading order, and every page has the command" {
  (count, expected) =
    each((1, [1]), (5, [5]), (6, [6]), (7, [6, 1]), (12, [6, 6]), (40, [6, 6, 6, 6, 6, 6, 4]))
  start = samples.recipe(5, 5, rivers: 2, seed: 1)
  entries = class_set.choose(Request { start, count })
  pages = draw(entries, "how to make it again")
  expect pages.map(page => towns_on(page).size) == expected
  for at, shown in pages.flat_map(page => towns_on(page)) {
    expect heading_of(shown)[0] == "Town {entries[at].recipe.seed}"
    reader.expect_town(reader.maps(shown)[0], entries[at].puzzle)
  }

  for at, page in pages {
    words = reader.wording(page)
    expect words[1] == "Page {at + 1} of {pages.size}" and words.last() == "how to make it again"
    expect reader.places(page, "answer").map(place => (place[1], place[0])).is_sorted()
  }
}

test "at 7 by 7, each letter is at least 7 points" {
  recipe = samples.recipe(7, 7, rivers: 3, seed: 1)
  page = draw([Entry { recipe, puzzle: maker.make(recipe) }], "")[0]
  letters = marks.on(page).filter(mark => mark.group == "map" and mark.words is not none)
  expect letters.size == 49
  for letter in letters {
    expect (letter.area.bottom - letter.area.top) * 72.0 / 100.0 >= 7.0
  }
}
