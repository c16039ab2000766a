// The pages for marking a set, with several towns' answers on each.
import markup
import ./class_set { Entry }
import ./drawing { Frame }
import ./key
import ./layout { Paper, margin }
import ./patches

pub const title = "{layout.title}: Answers"
const paper = Paper.upright

const columns = 2
const towns_per_page = 6
const town_width = 354
const tallest_map = 250

// The outer columns reach the margins.
const column_step = (paper.right_margin() - margin - town_width) / (columns - 1)
const first_row_top = 104
const row_step = 312

fn town(entry: Entry, place: Size) -> Html {
  puzzle = entry.puzzle
  (left, top) = (margin + place % columns * column_step, first_row_top + place / columns * row_step)

  // A wide town gets a low frame, so that it stays close under its own heading.
  shape = puzzle.town.shape
  height = min(tallest_map, town_width * shape.height() / shape.width())
  frame = Frame { x: 0, y: 52, width: town_width, height }
  overlay = patches.draw(puzzle.town, puzzle.households, puzzle.answer, :large)
  """
    <g class="answer" transform="translate({left} {top})">
    <g text-anchor="middle" font-size="14">
    <text x="{town_width / 2}" y="13" font-size="17" font-weight="bold">Town {entry.recipe.seed}</text>
    <text x="{town_width / 2}" y="30">Level: {puzzle.ways.level().name}, {puzzle.ways.in_words()}</text>
    <text x="{town_width / 2}" y="46">{key.result_of(puzzle.households, puzzle.answer)}</text>
    </g>
    {drawing.map(puzzle.town, puzzle.households, frame, overlay)}
    </g>

    """
}

// Every page has the same `foot`, which makes the whole set again.
pub fn draw(entries: [Entry], foot: Str) -> List<Text> {
  page_count = entries.size.ceil_div(towns_per_page)
  List.filled_by(page_count, page => {
    shown = entries[page * towns_per_page..].first_items(towns_per_page)
    body: Html = """
      {List.filled_by(shown.size, place => town(shown[place], place))}
      {paper.draw_foot(foot)}
      """
    paper.draw_page(title, "Page {page + 1} of {page_count}", body)
  })
}
