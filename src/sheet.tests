import random
import ./lots
import ./model { Home }
import ./reader { between, numbers }
import ./samples
import ./shape { Shape }

test "the sheet shows the puzzle's town" {
  puzzle = samples.each_puzzle()
  page = draw(puzzle.town, puzzle.households, 17, "how to make it again")
  reader.expect_page(page, "how to make it again")
  [map] = reader.maps(page) else panic("expected one map")
  reader.expect_town(map, puzzle)
  expect reader.gray_homes(page) == []
}

// These are the rules that model.tests solves by. If their meaning changes, so must the puzzles.
test "the sheet states its goal and the rules that it was solved by, and nothing else" {
  puzzle = samples.each_puzzle()
  Shape { districts, district_size } = puzzle.town.shape
  purple = model.homes_in(puzzle.households.purple).size
  var expected: List<Text> = [
    "Draw the Voting Districts",
    "Town 17",
    "Name",
    "Cut the town into {districts} districts of {district_size} households,",
    "so that Purple, the smaller party, wins at least {[2, 3, 3, 4, 4][districts - 3]} of them.",
    "• Every household goes in exactly one district.",
    "• A district is one piece: its squares join along their sides, not just at corners.",
  ]
  if puzzle.town.rivers.size > 0 {
    expected += [
      "• A district can cross a river only at a bridge.",
      "• A river may run through a district, if all its squares still join by land or by bridge.",
    ]
  }

  expected += [
    "• The party with more households in a district wins it. A tie counts for neither.",
    "Purple: {purple} households",
    "Gold: {districts * district_size - purple} households",
    "There is exactly one way. Once you find it, ask: is it fair?",
    "how to make it again",
  ]
  expect reader.wording(draw(puzzle.town, puzzle.households, 17, "how to make it again"))
    == expected
}

test "in the legend, each party's name stands just right of its own house" {
  puzzle = samples.make(7, 4, rivers: 2, seed: 1)
  page = draw(puzzle.town, puzzle.households, 17, "")
  below_map = page.cut_text(reader.maps(page)[0]).1 else panic("no map")
  (party, label) = each(("purple", "Purple: 13 households"), ("gold", "Gold: 15 households"))
  [house] = reader.places(below_map, "house {party}") else panic("expected one house")
  [text] = between(below_map, "<text", "</text>").filter(text => text.ends_with(">{label}"))
    else panic("expected one label")
  expect 25 < numbers(text)[0] - house[0] < 60 and (numbers(text)[1] - house[1]).abs() < 20
}

fn without_house_places(page: Str) -> Text {
  var rest = ""
  for at, piece in page.split_text(`class="house`).list() {
    rest += if at == 0 { piece } else { piece.cut(')').1 else panic("a house has no place") }
  }

  rest
}

// Moving the households changes the answer or leaves none, so a hint at it would change too.
test "the sheet shows no part of the answer" {
  puzzle = samples.each_puzzle()
  all_lots = puzzle.town.shape.all_lots()
  var rng = random.new(1), purple: u64 = 0
  for lot in rng.sample(lots.list(all_lots), puzzle.households.purple.count_ones()) {
    purple |= lots.only(lot)
  }

  moved = Households { purple, gold: all_lots ^ purple }
  expect moved != puzzle.households
  expect without_house_places(draw(puzzle.town, moved, 17, ""))
    == without_house_places(draw(puzzle.town, puzzle.households, 17, ""))
}

test "the sheet allows the river that runs through district E of seed 1's answer" {
  puzzle = samples.make(5, 5, rivers: 2, seed: 1)
  (west, east) = (Home { x: 3, y: 4 }, Home { x: 4, y: 4 })
  district = model.homes_in(puzzle.answer[4])
  expect district.has(west) and district.has(east) and not model.can_step(puzzle.town, west, east)
  expect reader.wording(draw(puzzle.town, puzzle.households, 17, "")).has(
    "• A river may run through a district, if all its squares still join by land or by bridge."
  )
}

test "it says so too when the answer has no river inside a district, so that's no hint" {
  puzzle = samples.make(5, 5, rivers: 1, seed: 1)
  expect not puzzle.answer.any(
    district => model.has_river_inside(puzzle.town, model.homes_in(district))
  )
  expect draw(puzzle.town, puzzle.households, 17, "").contains("A river may run through a district")
}

test "an example is pale gray, over the ground and under the water, bridges and houses" {
  set_time_limit(120s)
  puzzle = samples.each_puzzle()
  page = draw(puzzle.town, puzzle.households, 17, "how to make it again", puzzle.example())
  reader.expect_page(page, "how to make it again")
  [map] = reader.maps(page) else panic("expected one map")
  reader.expect_town(map, puzzle)
  expect reader.gray_homes(map) == model.homes_in(puzzle.example())

  [below, above] = map.split_text(`<g class="shading"`).list() else panic("expected one shading")
  expect below.count("<rect") == puzzle.town.shape.household_count()
  for class in ["rivers", "bridge", "house"] { expect not below.contains("class=\"{class}") }

  color = between(above, `fill="#`, `"`)[0]
  expect color == color[..2].repeat(3) and "d0" <= color[..2] <= "e0"
}

test "an example adds its counts and result after the rules, and then says to leave it" {
  set_time_limit(120s)
  puzzle = samples.each_puzzle()
  plain = reader.wording(draw(puzzle.town, puzzle.households, 17, ""))
  last_rule = plain.find_last_where(line => line.starts_with("•")) else panic("no rules")
  for district in samples.district_of_each_result(puzzle) {
    page = draw(puzzle.town, puzzle.households, 17, "", district)
    (gray, voters) = (reader.gray_homes(page), model.homes_in(puzzle.households.purple))
    purple = gray.count(home => voters.has(home))
    gold = gray.size - purple
    ending = ["Gold wins it.", "it's a tie.", "Purple wins it."][(purple - gold).sign() + 1]
    var expected = copy plain
    expected.insert(
      last_rule + 1,
      "The gray district is only an example. With {purple} Purple and {gold} Gold, {ending}",
    )
    expected.insert(
      last_rule + 2,
      "It isn't a head start. Draw your own districts as if it weren't there.",
    )
    expect reader.wording(page) == expected
  }
}
