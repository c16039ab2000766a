// Works out where on a page each piece of text and each shape is painted. It knows just the SVG
// that the pages use, and errs on the large side.
import ./areas { Area }
import ./reader { between }

// `words` is none for a shape. `group` is "map" or "row", if it's part of a map or a table's row.
// `window` is where it can show at all, and `area` is already cut to that. Both are in the page's
// units.
pub data Mark { tag: Text, words: Text?, group: Text?, window: Area?, area: Area }

// What an element inherits. `across` is where its unit step to the right goes on the page.
data Pen {
  origin: (F64, F64) = (0.0, 0.0),
  across: (F64, F64) = (1.0, 0.0),
  window: Area? = none,
  is_stroked: Bool = false,
  stroke_width: F64 = 1.0,
  font_size: F64 = 16.0,
  anchor: Text = "start",
  group: Text? = none,
}

const separators = ascii_set_where(c => not c.is_digit() and c != '-' and c != '.')

fn floats(text: Str) -> List<F64> {
  text.split_in(separators).filter_map(word => word.to_float())
}

fn attribute(tag: Str, name: Str) -> Text? { between(tag, " {name}=\"", `"`).first() }

fn number(tag: Str, name: Str) -> F64? { attribute(tag, name).map(value => floats(value)[0]) }

fn Pen.place(self, x: F64, y: F64) -> (F64, F64) {
  (cos, sin) = @across
  (@origin.0 + cos * x - sin * y, @origin.1 + sin * x + cos * y)
}

fn Pen.scale(edit self, by: F64) { @across = (@across.0 * by, @across.1 * by) }

// Returns the area around the points, with a margin in the pen's own units.
fn Pen.around(self, points: [(F64, F64)], margin: F64) -> Area {
  placed = points.map(((x, y)) => @place(x, y))
  (xs, ys) = (placed.map(point => point.0).sorted(), placed.map(point => point.1).sorted())
  by = margin * (@across.0.abs() + @across.1.abs())
  last = points.size - 1
  Area { left: xs[0] - by, top: ys[0] - by, right: xs[last] + by, bottom: ys[last] + by }.cut_to(
    @window
  )
}

fn corners(tag: Str) -> List<(F64, F64)> {
  (x, y) = (number(tag, "x") else 0.0, number(tag, "y") else 0.0)
  (some(width), some(height)) = (number(tag, "width"), number(tag, "height")) else panic("no size")
  [(x, y), (x + width, y + height)]
}

// A view is made as large as fits in its frame, and centered there.
fn Pen.fit(edit self, view: [F64], frame: [(F64, F64)]) {
  [x, y, width, height] = view else panic("not a view")
  [(left, top), (right, bottom)] = frame else panic("not a frame")
  by = min((right - left) / width, (bottom - top) / height)
  @origin = @place(
    (left + right - by * (2.0 * x + width)) / 2.0,
    (top + bottom - by * (2.0 * y + height)) / 2.0,
  )
  @scale(by)
}

fn Pen.inside(self, tag: Str) -> Pen {
  var pen = copy self
  if attribute(tag, "stroke") is some(color) { pen.is_stroked = color != "none" }
  pen.stroke_width = number(tag, "stroke-width") else @stroke_width
  pen.font_size = number(tag, "font-size") else @font_size
  pen.anchor = attribute(tag, "text-anchor") else @anchor
  if attribute(tag, "class") is some(class) and ["map", "row"].has(class) { pen.group = class }

  // An <svg> inside the page's own shows nothing outside its frame.
  if tag.starts_with("svg ") and attribute(tag, "xmlns") is none {
    pen.window = @around(corners(tag), 0.0)
    if attribute(tag, "viewBox") is some(view) { pen.fit(floats(view), corners(tag)) }
  }

  for step in (attribute(tag, "transform") else "").split(')') {
    match (step.cut('(').0.trim(), floats(step)) {
      ("translate", [x, y]) => pen.origin = pen.place(x, y)
      ("scale", [by]) => pen.scale(by)
      ("rotate", [degrees]) if degrees == 90.0 => pen.across = (-pen.across.1, pen.across.0)
      ("rotate", [degrees]) if degrees == 0.0 => {}
      ("", []) => {}
      else => panic("an unknown transform")
    }
  }

  pen
}

// A curve stays among its control points.
fn path_points(path: Str) -> List<(F64, F64)> {
  var points = List<(F64, F64)>(), steps = path.replace("Z", "")
  for letter in ["M", "L", "Q", "H", "V"] { steps = steps.replace(letter, ";{letter}") }
  for step in steps.trim_prefix(";").split(';') {
    match (step[0], floats(step)) {
      ('M' | 'L', [x, y]) => points.push((x, y))
      ('Q', [x1, y1, x, y]) => points += [(x1, y1), (x, y)]
      ('H', [x]) => points.push((x, points[points.size - 1].1))
      ('V', [y]) => points.push((points[points.size - 1].0, y))
      else => panic("an unknown step in a path")
    }
  }

  points
}

// In thousandths of the font's size. No character is wider in Helvetica or Arial, even in bold.
fn width_of(character: Char) -> Int {
  match character {
    ' ' | ',' | '.' | '\'' | 'i' | 'j' | 'l' => 278
    '-' | ':' | '•' | 'f' | 'r' | 't' => 390
    '0'..='9' | 'a' | 'c' | 'e' | 'k' | 's' | 'v' | 'x' | 'y' | 'z' => 557
    'm' | 'M' | 'W' => 944
    'A'..='Z' | 'w' => 778
    'a'..='z' | '?' => 611
    else => panic("a character of unknown width")
  }
}

fn Pen.text_area(self, tag: Str, words: Str) -> Area {
  (some(x), some(y)) = (number(tag, "x"), number(tag, "y")) else panic("no place")
  width = F64(words.char_list().sum(width_of)) * @font_size / 1000.0
  left = match @anchor {
    "start" => x
    "middle" => x - width / 2.0
    "end" => x - width
    else => panic("an unknown anchor")
  }

  @around([(left, y - 0.75 * @font_size), (left + width, y + 0.25 * @font_size)], 0.0)
}

fn Pen.shape_area(self, tag: Str) -> Area {
  edge = if @is_stroked { @stroke_width / 2.0 } else { 0.0 }
  match tag.cut(' ').0 {
    "rect" => @around(corners(tag), edge)
    "path" => @around(path_points(attribute(tag, "d") else panic("no path")), edge)
    "circle" => {
      center = (number(tag, "cx") else 0.0, number(tag, "cy") else 0.0)
      @around([center], edge + (number(tag, "r") else panic("no radius")))
    }
    else => panic("an unknown shape")
  }
}

// The marks are in the order that they're painted in, so the first is the paper.
pub fn on(page: Str) -> List<Mark> {
  var marks = List<Mark>(), pens: List<Pen> = [Pen {}]
  for piece in between(page, "<", "<") {
    (written, some(words)) = piece.cut('>') else panic("an unfinished tag")
    if written.starts_with("/") {
      _ = pens.pop()
      continue
    }

    tag = written.replace("'", `"`)
    pen = pens[pens.size - 1].inside(tag)
    if tag.starts_with("text ") {
      marks.push(Mark {
        tag,
        words,
        group: pen.group,
        window: pen.window,
        area: pen.text_area(tag, words),
      })
    }

    if not tag.ends_with("/") {
      pens.push(pen)
    } else if attribute(tag, "d") != "" {  // A town with no river has an empty path for it.
      marks.push(Mark {
        tag,
        words: none,
        group: pen.group,
        window: pen.window,
        area: pen.shape_area(tag),
      })
    }
  }

  marks
}

test "a shape is placed by its transforms and its map's view, and cut off at the map's frame" {
  [inner, outer] = on("""
    <svg class="map" x="10" y="20" width="200" height="400" viewBox="-5 0 100 100">
    <g transform="translate(45 50) rotate(90) scale(0.5)" stroke="#000" stroke-width="2">
    <path d="M0 0H40V20Z"/></g><circle r="10"/></svg>
    """)
    else panic("expected two marks")
  expect inner.area == Area { left: 89.0, top: 219.0, right: 111.0, bottom: 261.0 }
  expect outer.area == Area { left: 10.0, top: 100.0, right: 40.0, bottom: 140.0 }
}
