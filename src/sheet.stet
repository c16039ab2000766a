// The page that the class gets. It's drawn without the puzzle's divisions, so it can't show one.
import markup
import ./drawing { Frame, Point }
import ./election { Households, Party }
import ./layout { Paper, margin }
import ./lots { Lots }
import ./town { Town }

pub const title = layout.title
const paper = Paper.upright

fn rules(town: Town) -> List<Text> {
  var lines: List<Text> = [
    "Every household goes in exactly one district.",
    "A district is one piece: its squares join along their sides, not just at corners.",
  ]
  if not town.rivers.is_empty() {
    lines.push("A district can cross a river only at a bridge.")
    lines.push(
      "A river may run through a district, if all its squares still join by land or by bridge."
    )
  }

  lines.push("The party with more households in a district wins it. A tie counts for neither.")
  lines
}

fn about_example(households: Households, district: Lots) -> Html {
  (purple, gold) = (households.votes(:purple, district), households.votes(:gold, district))
  outcome: Html = if households.winner(district) is some(party) {
    "{party.title} wins it"
  } else {
    "it's a tie"
  }

  "The gray district is only an example. With {purple} Purple and {gold} Gold, {outcome}."
}

fn legend(households: Households, party: Party, at: Point) -> Html {
  count = households.of_party(party).count_ones()
  """
    {drawing.house(party, at)}
    <text x="{at.x + 38}" y="{at.y + 8}" font-size="19">{party.title}: {count} households</text>
    """
}

// `example` is a district to shade.
pub fn draw(
  town: Town,
  households: Households,
  seed: u64,
  foot: Str,
  example: Lots? = none,
) -> Text {
  shape = town.shape
  var lines = List<Html>()
  for rule in rules(town) { lines.push("• {rule}") }
  if example is some(district) {
    lines.push(about_example(households, district))
    lines.push("It isn't a head start. Draw your own districts as if it weren't there.")
  }

  var instructions = List<Html>()
  for at, line in lines {
    instructions.push("<text x='{margin}' y='{192 + 24 * at}'>{line}</text>\n")
  }

  // There's room for four lines above the map, and it moves down for any more.
  map_top = 290 + 24 * max(lines.size - 4, 0)
  frame = Frame {
    x: margin,
    y: map_top,
    width: paper.right_margin() - margin,
    height: 910 - map_top,
  }

  body: Html = """
    <text x="555" y="128" font-size="15">Name</text><path d="M602 130H{paper.right_margin()}" stroke="#2b2b33"/>
    <g font-size="20" font-weight="bold" fill="#63339c">
    <text x="{margin}" y="128">Cut the town into {shape.districts} districts of {shape.district_size} households,</text>
    <text x="{margin}" y="155">so that Purple, the smaller party, wins at least {shape.seats_to_win()} of them.</text>
    </g>
    {instructions}
    {drawing.map(town, households, frame, "", example)}
    {legend(households, :purple, Point { x: 180, y: 955 })}
    {legend(households, :gold, Point { x: 480, y: 955 })}
    <g text-anchor="middle">
    <text x="{paper.middle()}" y="1018" font-style="italic">There is exactly one way. Once you find it, ask: is it fair?</text>
    {paper.draw_foot(foot, anchor: none)}
    </g>
    """
  paper.draw_page(title, "Town {seed}", body)
}
