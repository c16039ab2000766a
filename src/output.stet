// Which files a run saves, what each is named and holds, and the order that they're saved in.
import io
import ./answers
import ./booklet
import ./class_set { Entry }
import ./key
import ./lots { Lots }
import ./maker { Recipe }
import ./request { Request }
import ./sheet

// A file's name holds all that its towns are made from, so it never replaces another puzzle's or
// set's.
fn name_of(recipe: Recipe) -> Text {
  "{recipe.shape.districts}x{recipe.shape.district_size}-r{recipe.rivers}-{recipe.seed}"
}

fn key_of(request: Request, entry: Entry) -> Text {
  key.draw(entry.puzzle, entry.recipe.seed, request.narrowed_to(entry.recipe).foot())
}

fn sheet_of(request: Request, entry: Entry) -> Text {
  (recipe, puzzle) = (entry.recipe, entry.puzzle)
  foot = request.narrowed_to(recipe).foot()
  example: Lots? = if request.with_example { puzzle.example() } else { none }
  sheet.draw(puzzle.town, puzzle.households, recipe.seed, foot, example)
}

fn save_file(folder: Path, name: Str, contents: Str) {
  path: Path = "{folder}/{name}"
  io.save(path, contents)
  Console.print("{path}")
}

// The key goes first, so that a failure never leaves a sheet without one.
fn save_town(folder: Path, request: Request, entry: Entry) {
  name = "town-{name_of(entry.recipe)}"
  save_file(folder, "{name}-key.svg", key_of(request, entry))
  save_file(folder, "{name}-sheet.svg", sheet_of(request, entry))
}

// The answers go first, for the same reason.
fn save_set(folder: Path, request: Request, entries: [Entry]) {
  name = "set-{name_of(request.start)}-{request.level?.name else "any"}-{request.puzzle_count()}"
  answer_pages = answers.draw(entries, request.foot())
  save_file(folder, "{name}-answers.html", booklet.bind(answers.title, answer_pages))
  sheets = entries.map(entry => sheet_of(request, entry))
  save_file(folder, "{name}-sheets.html", booklet.bind(sheet.title, sheets))
}

// Prints each file's path once it's saved, and stops at the first that can't be.
pub fn save(folder: Path, request: Request, entries: [Entry]) {
  io.make_folders(folder)
  for entry in entries { save_town(folder, request, entry) }
  if request.is_for_a_set() { save_set(folder, request, entries) }
}
