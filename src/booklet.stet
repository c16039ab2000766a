// Puts pages in one HTML file, which a browser prints on a sheet of letter paper each.
import markup

// The pages have margins of their own. If the browser adds more, they shrink to fit, and so never
// spill over onto a blank page.
const style: Html = embed "booklet.html"

// Each page is the SVG of an upright sheet of paper, and goes in unchanged.
pub fn bind(title: Str, pages: [Text]) -> Text {
  head: Html = "<head><meta charset='utf-8'><title>{title}</title>\n{style}</head>"
  "<!doctype html>\n<html lang='en'>{head.text()}<body>\n{pages.join("")}</body></html>\n"
}
