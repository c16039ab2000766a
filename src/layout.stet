// What every page has: its paper, its margins, its title and its foot. Lengths are in hundredths of
// an inch, and a line of text is placed by its baseline.
import markup

pub const title = "Draw the Voting Districts"

// This is the margin at the sides and the top.
pub const margin = 60
const title_y = 85

// Letter paper, either way up.
pub table Paper | width: Int | height: Int | foot_y: Int {
  upright       | 850        | 1100        | 1052
  sideways      | 1100       | 850         | 806
}

pub fn Paper.middle(self) -> Int { @width / 2 }
pub fn Paper.right_margin(self) -> Int { @width - margin }

// The foot is the command that makes the page again. It needs no `anchor` of its own in a group
// whose text is already centered.
pub fn Paper.draw_foot(self, foot: Str, anchor: Str? = "middle") -> Html {
  """
    <text x="{@middle()}" y="{@foot_y}" text-anchor="{anchor}" font-size="12" fill="#666">{foot}</text>
    """
}

// Returns a whole SVG file. `corner` goes at the top right, where it's seen in a stack of pages.
pub fn Paper.draw_page(self, page_title: Str, corner: Str, body: Html) -> Text {
  svg: Html = """
    <svg xmlns="http://www.w3.org/2000/svg" viewBox="0 0 {@width} {@height}"
      width="{F64(@width) / 100.0}in" height="{F64(@height) / 100.0}in" stroke-linejoin="round"
      font-family="Helvetica, Arial, sans-serif" font-size="17" fill="#2b2b33">
    <title>{page_title}</title>
    <rect width="{@width}" height="{@height}" fill="#fff"/>
    <text x="{margin}" y="{title_y}" font-size="32" font-weight="bold">{page_title}</text>
    <text x="{@right_margin()}" y="{title_y}" text-anchor="end" font-size="22" font-weight="bold">{corner}</text>
    {body}
    </svg>

    """
  svg.text()
}
