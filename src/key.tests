import ./model { Home }
import ./reader { between, numbers }
import ./samples
import ./shape { Shape }

fn texts(group: Str) -> List<Text> { between(group, "'>", "<") }

fn labeled_homes(labels: Str) -> List<Home> {
  between(labels, "<text", ">").map(place => {
    Home { x: numbers(place)[0] / 100, y: numbers(place)[1] / 100 }
  })
}

fn expect_panel(panel: Str, puzzle: Puzzle, division: Division) {
  reader.expect_town(panel, puzzle)
  labels = between(panel, `class="labels"`, "</g>")
  expect labels.map(group => labeled_homes(group)) == division.map(model.homes_in)

  voters = model.homes_in(puzzle.households.purple)
  fills = between(panel, `class="patch" fill="`, `"`)
  var expected: List<Text> = ["District Purple Gold Winner"], winners = List<Text>()
  for at, group in labels {
    letter = "ABCDEFG"[at..at + 1]
    expect texts(group).all(text => text == letter)
    purple = labeled_homes(group).count(home => voters.has(home))
    gold = puzzle.town.shape.district_size - purple
    (winner, fill) = match (purple - gold).sign() {
      -1 => ("Gold", "#fff0b8")
      0 => ("Tie", "#e4e4e4")
      else => ("Purple", "#cdb4ee")
    }

    expect fills[at] == fill
    expected.push("{letter} {purple} {gold} {winner}")
    winners.push(winner)
  }

  expected.push("Households {voters.size} {model.all_homes(puzzle.town).size - voters.size}")
  expect between(panel, `class="row"`, "</g>").map(row => texts(row).join(" ")) == expected

  seats = ["Purple", "Gold", "Tie"].map(name => winners.count(winner => winner == name))
  shown = numbers(between(panel, "Districts won: Purple", "<")[0])
  expect shown == if seats[2] == 0 { seats[..2] } else { seats[..] }
}

test "the key shows both divisions, with the counts of the houses in them" {
  puzzle = samples.each_puzzle()
  page = draw(puzzle, 17, "how to make it again")
  reader.expect_page(page, "how to make it again")
  panels = between(page, `class="panel"`, `class="panel"`)
  expect panels.size == 2 and panels[0].contains("Purple wins") and panels[1].contains("Gold wins")
  expect_panel(panels[0], puzzle, puzzle.answer)
  expect_panel(panels[1], puzzle, puzzle.opposite)
}

expect result_of(Households { purple: 0x731, gold: 0x8ce }, [0x00f, 0x0f0, 0xf00])
  == "Districts won: Purple 1, Gold 1, with 1 tied"

test "a tied district's row names neither party" {
  puzzle = samples.make(5, 4, rivers: 0, seed: 1)
  var tied: Lots = 0
  for party in Party.all {
    for lot in lots.list(puzzle.households.of_party(party))[..2] { tied |= lots.only(lot) }
  }

  expect count_rows(puzzle, [tied])[1] == Row { cells: ["A", "2", "2", "Tie"], fill: "#e4e4e4" }
}

test "the key says why 3 to 2 with one tied doesn't win 6 districts of 6" {
  words = reader.wording(draw(samples.make(6, 6, rivers: 2, seed: 1), 17, ""))
  expect words.has("The only way that Purple wins 4 or more")
  expect words.has("One way that Gold wins 4 or more")
  expect words.has(
    "A tie counts for neither party. Beating Gold with fewer than 4 districts doesn't meet the goal."
  )
}

test "the key gives the number to win, and speaks of ties just when a district can be tied" {
  puzzle = samples.each_puzzle()
  Shape { districts, district_size } = puzzle.town.shape
  to_win = [2, 3, 3, 4, 4][districts - 3]
  page = draw(puzzle, 17, "")
  var expected: List<Text> = [
    "Draw the Voting Districts: Key",
    "Town 17",
    "Level: {puzzle.ways.level().name}. The town can be cut in {puzzle.ways.in_words()},"
      + " and just one meets the goal.",
    "Nobody moved, and nobody changed their vote. Only the boundaries differ.",
  ]
  if district_size is 4 | 6 {
    expected.push(
      "A tie counts for neither party. Beating Gold with fewer than {to_win} districts"
        + " doesn't meet the goal."
    )
  }

  expect reader.wording(page.cut_text(`class="panel"`).0) == expected
  headings = between(page, `class="panel"`, `class="panel"`).map(panel => {
    reader.wording(panel).first_where(text => text.contains(" wins")) else panic("no heading")
  })

  expect headings
    == ["The only way that Purple wins {to_win} or more", "One way that Gold wins {to_win} or more"]
}

test "the key gives the town's level and ways" {
  (side, rivers, seed, level, ways) = each(
    (5, 2, 13, "easy", "9"),
    (5, 2, 28, "medium", "10"),
    (5, 2, 222, "hard", "50"),
    (5, 0, 1, "hard", "over 1,000"),
  )
  expect reader.wording(draw(samples.make(side, side, rivers, u64(seed)), 17, ""))
    .has("Level: {level}. The town can be cut in {ways} ways, and just one meets the goal.")
}
