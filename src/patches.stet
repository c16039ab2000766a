// Draws a division as a lettered patch for each district, tinted by who wins it.
import markup
import ./drawing { center_of }
import ./election { Households, Party }
import ./lots { Lot, Lots }
import ./rules { Division }
import ./town { Town }

// How far a patch spreads from the middle of a lot. It narrows to fit between a bridge's rails.
const reach_on_land = 41
const reach_on_bridge = 14

// A small map needs large letters. Each starts this far to the left of its lot's middle, and above
// it, which is in the corner that a house leaves free.
pub table Lettering | size: Int | left: Int | above: Int {
  usual             | 19        | 35        | 21
  large             | 28        | 38        | 18
}

pub fn letter(index: Size) -> Char { "ABCDEFG".char_list()[index] }

pub table tint(winner: Party?) -> Str {
  some(:purple) => "#cdb4ee"
  some(:gold)   => "#fff0b8"
  none          => "#e4e4e4"
}

fn block(top_left: Lot, bottom_right: Lot, reach: Int) -> Html {
  (from, to) = (center_of(top_left), center_of(bottom_right))
  (width, height) = (to.x - from.x + 2 * reach, to.y - from.y + 2 * reach)
  "<rect x='{from.x - reach}' y='{from.y - reach}' width='{width}' height='{height}' rx='12'/>"
}

fn is_dry(town: Town, area: [Lot]) -> Bool {
  town.rivers.all(river => river.all(stretch => area.count(lot => stretch.runs_beside(lot)) < 2))
}

// Returns overlapping blocks: for each lot, each joined pair, and each dry square of four.
fn blocks(town: Town, district: Lots) -> List<Html> {
  members = lots.list(district)
  var shapes = members.map(lot => block(lot, lot, reach_on_land))
  for at, first in members {
    for last in members[at + 1..] {
      if town.joins(first, last) {
        reach = if is_dry(town, [first, last]) { reach_on_land } else { reach_on_bridge }
        shapes.push(block(first, last, reach))
      }

      between = members.filter(lot => {
        first < lot < last and town.joins(first, lot) and town.joins(lot, last)
      })

      if between is [below, right] and is_dry(town, [first, below, right, last]) {
        shapes.push(block(first, last, reach_on_land))
      }
    }
  }

  shapes
}

fn label(lot: Lot, index: Size, lettering: Lettering) -> Html {
  at = center_of(lot)
  "<text x='{at.x - lettering.left}' y='{at.y - lettering.above}'>{letter(index)}</text>"
}

pub fn draw(
  town: Town,
  households: Households,
  division: Division,
  lettering: Lettering = :usual,
) -> Html {
  var patches = List<Html>()
  for index, district in division {
    // The second copy of the blocks hides all of the first one's lines but the outline.
    shapes = blocks(town, district)
    labels = lots.list(district).map(lot => label(lot, index, lettering))
    patches.push("""
      <g stroke="#2b2b33" stroke-width="5">{shapes}</g>
      <g class="patch" fill="{tint(households.winner(district))}">{shapes}</g>
      <g class="labels" font-size="{lettering.size}" font-weight="bold">{labels}</g>

      """)
  }

  "{patches}"
}
