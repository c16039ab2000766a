// A printed sheet's foot is the only way to get its key again, so a recipe has to go on making the
// town that it always has. If this test fails, mend the code, and don't write seeds.txt again.
import ./model
import ./puzzle { Puzzle }
import ./rivers { River }
import ./samples

// Each line has the districts, size, rivers and seed, and then the town that they make.
const pinned: [u8] = embed "seeds.txt"

// The source, and then the way that each stretch flows, with a "+" if it has a bridge.
fn describe_river(river: River) -> Text {
  var text = "{river[0].from.x},{river[0].from.y}:"
  for stretch in river {
    text += match (stretch.to.x - stretch.from.x, stretch.to.y - stretch.from.y) {
      (0, -1) => "n"
      (0, 1) => "s"
      (1, 0) => "e"
      (-1, 0) => "w"
      else => panic("a stretch is one lot long")
    }

    if stretch.has_bridge { text += "+" }
  }

  text
}

// The rows of households from the top, with a "P" for each of Purple's, and then the rivers.
fn describe(puzzle: Puzzle) -> Text {
  purple = model.homes_in(puzzle.households.purple)
  homes = model.all_homes(puzzle.town).sorted_by(home => home.y)
  rows = homes
    .chunks_by(home => home.y)
    .map(row => row.map(home => if purple.has(home) { "P" } else { "." }).join(""))
  ([rows.join("/")] + puzzle.town.rivers.map(describe_river)).join(" ")
}

test "a recipe makes the town that it always has" {
  set_time_limit(120s)
  (options, some(town)) = each(pinned.utf8_lossy().lines()).cut_text(" = ") else panic("no town")
  numbers = options.words().map(word => word.to_u64() else panic("not a number"))
  [districts, size, rivers, seed] = numbers else panic("not a recipe")
  expect describe(samples.make(Int(districts), Int(size), Int(rivers), seed)) == town
}
