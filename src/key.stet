// The teacher's page: the answer beside a division with the opposite result, each with its counts.
import markup
import ./drawing { Frame }
import ./election { Households, Party }
import ./layout { Paper, margin }
import ./lots { Lots }
import ./patches
import ./puzzle { Puzzle }
import ./rules { Division }
import ./shape { Shape }

const title = "{layout.title}: Key"
const paper = Paper.sideways

// Some lines of notes come first, and then two panels side by side. A panel's heading and result
// hang from the notes, its table stands just above the foot, and its map gets the room in between.
const notes_y = 113
const line_height = 24
const gap_above_heading = 41
const gap_around_map = 12
const table_bottom = paper.foot_y - 26
const row_height = 23
const panel_width = 460

// Without this, a browser shrinks the key to fit across upright paper, inside margins of its own.
const print_style: Html = "<style>@page \{ size: letter landscape; margin: 0 }</style>"

pub fn result_of(households: Households, division: Division) -> Text {
  purple = households.seats(:purple, division)
  gold = households.seats(:gold, division)
  tied = division.size - purple - gold
  "Districts won: Purple {purple}, Gold {gold}" + if tied > 0 { ", with {tied} tied" } else { "" }
}

data Row { cells: List<Text>, fill: Text = "#fff", weight: Text = "normal" }

fn vote_cells(households: Households, name: Str, area: Lots) -> List<Text> {
  [name, "{households.votes(:purple, area)}", "{households.votes(:gold, area)}"]
}

fn count_rows(puzzle: Puzzle, division: Division) -> List<Row> {
  var rows: List<Row> = [Row { cells: ["District", "Purple", "Gold", "Winner"], weight: "bold" }]
  for index, district in division {
    winner = puzzle.households.winner(district)
    var cells = vote_cells(puzzle.households, "{patches.letter(index)}", district)
    cells.push(winner?.title else "Tie")
    rows.push(Row { cells, fill: patches.tint(winner) })
  }

  totals = vote_cells(puzzle.households, "Households", puzzle.town.shape.all_lots())
  rows.push(Row { cells: totals, weight: "bold" })
  rows
}

fn Row.draw(self, top: Int) -> Html {
  var cells = List<Html>()
  for column, cell in @cells {
    cells.push("<text x='{(2 * column + 1) * panel_width / 8}' y='{top + 17}'>{cell}</text>")
  }

  """
    <rect y="{top}" width="{panel_width}" height="{row_height - 1}" fill="{@fill}"/>
    <g class="row" font-size="15" font-weight="{@weight}">{cells}</g>

    """
}

fn note_y(index: Int) -> Int { notes_y + index * line_height }

// Every key has two notes, and this is the third.
fn note_on_ties(shape: Shape) -> Html {
  if not shape.allows_ties() { return "" }
  """
    <text x="{margin}" y="{note_y(2)}">A tie counts for neither party. Beating Gold with fewer than {shape.seats_to_win()} districts doesn't meet the goal.</text>
    """
}

fn panel(puzzle: Puzzle, heading: Str, division: Division, left: Int) -> Html {
  last_note = if puzzle.town.shape.allows_ties() { 2 } else { 1 }
  heading_y = note_y(last_note) + gap_above_heading
  result_y = heading_y + line_height

  rows = count_rows(puzzle, division)
  table_top = table_bottom - rows.size * row_height
  counts = List.filled_by(rows.size, at => rows[at].draw(table_top + at * row_height))

  (map_top, map_bottom) = (result_y + gap_around_map, table_top - gap_around_map)
  frame = Frame { x: 0, y: map_top, width: panel_width, height: map_bottom - map_top }
  overlay = patches.draw(puzzle.town, puzzle.households, division)
  """
    <g class="panel" transform="translate({left} 0)">
    {drawing.map(puzzle.town, puzzle.households, frame, overlay)}
    <g text-anchor="middle">
    <text x="{panel_width / 2}" y="{heading_y}" font-size="21" font-weight="bold">{heading}</text>
    <text x="{panel_width / 2}" y="{result_y}">{result_of(puzzle.households, division)}</text>
    {counts}
    </g></g>
    """
}

pub fn draw(puzzle: Puzzle, seed: u64, foot: Str) -> Text {
  (to_win, ways) = (puzzle.town.shape.seats_to_win(), puzzle.ways)
  purple_heading = "The only way that Purple wins {to_win} or more"
  gold_heading = "One way that Gold wins {to_win} or more"
  body: Html = """
    {print_style}
    <text x="{margin}" y="{note_y(0)}">Level: {ways.level().name}. The town can be cut in {ways.in_words()}, and just one meets the goal.</text>
    <text x="{margin}" y="{note_y(1)}">Nobody moved, and nobody changed their vote. Only the boundaries differ.</text>
    {note_on_ties(puzzle.town.shape)}
    {panel(puzzle, purple_heading, puzzle.answer, margin)}
    {panel(puzzle, gold_heading, puzzle.opposite, paper.right_margin() - panel_width)}
    {paper.draw_foot(foot)}
    """
  paper.draw_page(title, "Town {seed}", body)
}
