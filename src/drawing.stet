// Draws a town in SVG. The parties differ in shape and shade as well as color, so that a photocopy
// still works.
import markup
import ./election { Households, Party }
import ./lots { Lot, Lots }
import ./rivers { River, Stretch }
import ./town { Town }

// A map is drawn with lots of this size, and then scaled to fit its frame.
pub const lot_size = 100

pub data Point { x: Int, y: Int }
pub data Frame { x: Int, y: Int, width: Int, height: Int }

pub fn center_of(lot: Lot) -> Point {
  Point {
    x: lots.column_of(lot) * lot_size + lot_size / 2,
    y: lots.row_of(lot) * lot_size + lot_size / 2,
  }
}

pub fn house(party: Party, at: Point) -> Html {
  shape: Html = match party {
    :purple => """
      <path d="M0 -25L25 -2H18V21H-18V-2H-25Z" fill="#63339c" stroke="#351563"/>
      <path d="M-5 20V6H5V20Z" fill="#fff"/><circle cy="-7" r="4" fill="#fff"/>
      """
    :gold => """
      <path d="M-20 -2H20V20H-20Z" fill="#fff1bd" stroke="#7d5a06"/>
      <path d="M-15 -18H15L25 -2H-25Z" fill="#f8c93c" stroke="#7d5a06"/>
      <path d="M-13 20V5H-4V20ZM4 5H13V13H4Z" fill="#7d5a06"/>
      """
  }

  """
    <g class="house {party.name}" transform="translate({at.x} {at.y})" stroke-width="2">{shape}</g>

    """
}

fn middle_of(stretch: Stretch) -> Point {
  Point {
    x: (stretch.from.x + stretch.to.x) * lot_size / 2,
    y: (stretch.from.y + stretch.to.y) * lot_size / 2,
  }
}

// Each stretch is straight but for its ends, which curve into the next one.
fn course_of(river: River) -> Text {
  bend = 24
  var path = ""
  for at, stretch in river {
    (x, y) = (stretch.from.x * lot_size, stretch.from.y * lot_size)
    (east, south) = (stretch.to.x - stretch.from.x, stretch.to.y - stretch.from.y)
    path += if at == 0 { "M{x} {y}" } else { "Q{x} {y} {x + bend * east} {y + bend * south}" }
    straight = if at == river.size - 1 { lot_size } else { lot_size - bend }
    path += "L{x + straight * east} {y + straight * south}"
  }

  path
}

fn bridge(stretch: Stretch) -> Html {
  at = middle_of(stretch)
  degrees = if stretch.from.x == stretch.to.x { 0 } else { 90 }
  """
    <g class="bridge" transform="translate({at.x} {at.y}) rotate({degrees}) scale(0.85)"
      stroke="#5c3d21">
    <rect x="-19" y="-22" width="38" height="44" fill="#e6cba3" stroke="none"/>
    <path d="M-12 -22V22M-4 -22V22M4 -22V22M12 -22V22" opacity="0.4"/>
    <path d="M-22 -27L-16 -22H16L22 -27M-22 27L-16 22H16L22 27" fill="none" stroke-width="4"/></g>

    """
}

fn water(town: Town) -> Html {
  courses = town.rivers.map(course_of).join("")
  bridges = town.rivers.flat_map(river => river.filter(stretch => stretch.has_bridge)).map(bridge)
  """
    <g fill="none" stroke-linecap="round">
    <path d="{courses}" stroke="#2f76a8" stroke-width="17"/>
    <path class="rivers" d="{courses}" stroke="#8ecdf0" stroke-width="13"/></g>
    {bridges}
    """
}

fn ground(area: Lots) -> List<Html> {
  var squares = List<Html>()
  for lot in lots.list(area) {
    (x, y) = (lots.column_of(lot) * lot_size, lots.row_of(lot) * lot_size)
    squares.push("<rect x='{x}' y='{y}' width='{lot_size}' height='{lot_size}'/>")
  }

  squares
}

// The gray is pale enough to pencil over. The grid is darker on it, so that its squares still show.
fn shading(area: Lots?) -> Html {
  shaded = area else return ""
  """
    <g class="shading" fill="#d9d9d9" stroke="#a6a6a6" stroke-width="1.2">{ground(shaded)}</g>
    """
}

// Draws the town in the middle of the frame. `overlay` goes above the land and below the houses.
// The `shaded` lots are gray, below the water too.
// The inner <svg> cuts off the rivers' round ends under the border. Painting over them wouldn't do,
// since a browser lets a hairline show at the paint's edge.
pub fn map(
  town: Town,
  households: Households,
  frame: Frame,
  overlay: Html,
  shaded: Lots? = none,
) -> Html {
  (width, height) = (town.shape.width() * lot_size, town.shape.height() * lot_size)
  var houses = List<Html>()
  for party in Party.all {
    for lot in lots.list(households.of_party(party)) { houses.push(house(party, center_of(lot))) }
  }

  """
    <svg class="map" x="{frame.x}" y="{frame.y}" width="{frame.width}" height="{frame.height}"
      viewBox="-2 -2 {width + 4} {height + 4}">
    <g fill="#f7faf1" stroke="#b9c6ab" stroke-width="1.2">{ground(town.shape.all_lots())}</g>{shading(shaded)}
    <svg width="{width}" height="{height}">{water(town)}</svg>
    {overlay}{houses}
    <rect width="{width}" height="{height}" fill="none" stroke="#2b2b33" stroke-width="3"/>
    </svg>
    """
}
