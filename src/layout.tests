// Judges where things are on the pages.
import ./key
import ./marks { Area, Mark }
import ./puzzle { Puzzle }
import ./reader
import ./sheet

const longest_caption = "districts --districts 7 --size 7 --rivers 3 --seed 18446744073709551615"

fn pages_of(puzzle: Puzzle) -> List<Text> {
  [sheet.draw(puzzle.town, puzzle.households, longest_caption), key.draw(puzzle, longest_caption)]
}

test "text stays inside the margins, and overlaps no map, table or other text" {
  set_time_limit(120s)
  for page in pages_of(reader.each_puzzle()) {
    painted = marks.on(page)
    paper = painted[0].area
    margins = Area { left: 60.0, top: 60.0, right: paper.right - 60.0, bottom: paper.bottom - 40.0 }
    for at, text in painted {
      // The districts' letters are part of their map.
      if text.words is none or text.group == "map" { continue }
      expect margins.holds(text.area)

      // A table's cell lies on its row's stripe, which is the last shape before it.
      stripe = if text.group == "row" {
        painted[..at].find_last_where(mark => mark.words is none)
      } else {
        none
      }

      if stripe is some(under) { expect painted[under].area.holds(text.area) }
      var hits = List<Mark>()
      for index, other in painted {
        if index == 0 or index == at or index == stripe { continue }
        if other.area.overlaps(text.area) { hits.push(other) }
      }

      expect (text.words, hits) == (text.words, [])
    }
  }
}
