// The page that the class gets. It's drawn without the puzzle's divisions, so it can't show one.
import markup
import ./drawing { Frame, Point }
import ./election { Households, Party }
import ./layout { Paper, margin }
import ./lots { Lots }
import ./town { Town }

pub const title = layout.title
const paper = Paper.upright

// From the top down come the goal, the instructions, the map and the legend. The map gets all the
// room between the instructions and the legend.
const goal_y = 128
const goal_line_height = 27
const instructions_y = 192
const line_height = 24
const gap_above_map = 26
const map_bottom = 910
const legend_y = map_bottom + 45
const question_y = paper.foot_y - 34

// There's always room for this many instructions, and the map moves down for any more.
const lines_reserved = 4

fn instruction_y(index: Int) -> Int { instructions_y + index * line_height }

fn map_frame(instruction_count: Size) -> Frame {
  top = instruction_y(max(instruction_count, lines_reserved) - 1) + gap_above_map
  Frame { x: margin, y: top, width: paper.right_margin() - margin, height: map_bottom - top }
}

fn rules_in_words(town: Town) -> List<Text> {
  var lines: List<Text> = [
    "Every household goes in exactly one district.",
    "A district is one piece: its squares join along their sides, not just at corners.",
  ]
  if not town.rivers.is_empty() {
    lines.push("A district can cross a river only at a bridge.")
    lines.push(
      "A river may run through a district, if all its squares still join by land or by bridge."
    )
  }

  lines.push("The party with more households in a district wins it. A tie counts for neither.")
  lines
}

fn about_example(households: Households, district: Lots) -> Html {
  (purple, gold) = (households.votes(:purple, district), households.votes(:gold, district))
  outcome: Html = if households.winner(district) is some(party) {
    "{party.title} wins it"
  } else {
    "it's a tie"
  }

  "The gray district is only an example. With {purple} Purple and {gold} Gold, {outcome}."
}

fn instructions(town: Town, households: Households, example: Lots?) -> List<Html> {
  var lines = List<Html>()
  for rule in rules_in_words(town) { lines.push("• {rule}") }
  if example is some(district) {
    lines.push(about_example(households, district))
    lines.push("It isn't a head start. Draw your own districts as if it weren't there.")
  }

  List.filled_by(
    lines.size,
    at => "<text x='{margin}' y='{instruction_y(at)}'>{lines[at]}</text>\n",
  )
}

fn legend(households: Households, party: Party, at: Point) -> Html {
  count = households.of_party(party).count_ones()
  """
    {drawing.house(party, at)}
    <text x="{at.x + 38}" y="{at.y + 8}" font-size="19">{party.title}: {count} households</text>
    """
}

// `example` is a district to shade.
pub fn draw(
  town: Town,
  households: Households,
  seed: u64,
  foot: Str,
  example: Lots? = none,
) -> Text {
  shape = town.shape
  lines = instructions(town, households, example)
  body: Html = """
    <text x="555" y="{goal_y}" font-size="15">Name</text><path d="M602 {goal_y + 2}H{paper.right_margin()}" stroke="#2b2b33"/>
    <g font-size="20" font-weight="bold" fill="#63339c">
    <text x="{margin}" y="{goal_y}">Cut the town into {shape.districts} districts of {shape.district_size} households,</text>
    <text x="{margin}" y="{goal_y + goal_line_height}">so that Purple, the smaller party, wins at least {shape.seats_to_win()} of them.</text>
    </g>
    {lines}
    {drawing.map(town, households, map_frame(lines.size), "", example)}
    {legend(households, :purple, Point { x: 180, y: legend_y })}
    {legend(households, :gold, Point { x: 480, y: legend_y })}
    <g text-anchor="middle">
    <text x="{paper.middle()}" y="{question_y}" font-style="italic">There is exactly one way. Once you find it, ask: is it fair?</text>
    {paper.draw_foot(foot, anchor: none)}
    </g>
    """
  paper.draw_page(title, "Town {seed}", body)
}
