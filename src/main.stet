// The command: makes one puzzle, and saves its pages.
import cli
import io
import ./key
import ./maker { Recipe }
import ./puzzle { Puzzle }
import ./rivers { RiverCount }
import ./shape { Shape, Side }
import ./sheet

// A seed that the program picks is short enough to type in from a printed page.
const fresh_seeds = 1_000_000

// Makes a puzzle in which a town is cut into districts so that the smaller party wins most of them,
// and saves its sheet and its key as SVG.
data Options {
  districts: Side = 5,     // how many districts the town has
  size: Side = 5,          // how many households each district has
  rivers: RiverCount = 2,  // how many rivers the town has
  seed: u64?,              // which puzzle to make; without it, one is picked at random
  out: cli.File?,          // the folder to save in, if not the current one
}

Options is cli.Cli { out as "-o --out FOLDER" }

// A file's name holds the whole recipe, so a page never replaces one from another puzzle.
fn save_pages(folder: Path, recipe: Recipe, puzzle: Puzzle) {
  (shape, seed) = (recipe.shape, recipe.seed)
  name = "town-{shape.districts}x{shape.district_size}-r{recipe.rivers}-{seed}"
  caption = "districts --districts {shape.districts} --size {shape.district_size}"
    + " --rivers {recipe.rivers} --seed {seed}"

  // The key goes first, so that a failure never leaves a sheet without one.
  pages = [
    ("{name}-key.svg", key.draw(puzzle, seed, caption)),
    ("{name}-sheet.svg", sheet.draw(puzzle.town, puzzle.households, seed, caption)),
  ]
  io.make_folders(folder)
  for (file_name, svg) in pages {
    path: Path = "{folder}/{file_name}"
    io.save(path, svg)
    Console.print("{path}")
  }
}

fn why_unwinnable(shape: Shape) -> LogLine {
  (needed, total) = (shape.fewest_to_win(), shape.household_count())
  "no smaller party can win this town, since that takes {needed} of the {total} households"
}

fn main() -> u8 {
  options = cli.read<Options>("districts") catch e { return cli.report(e) }
  shape = Shape { districts: options.districts, district_size: options.size }
  seed = options.seed else u64(Random.below(fresh_seeds))
  recipe = Recipe { shape, rivers: options.rivers, seed }
  puzzle = maker.make(recipe) catch failure {
    return match failure {
      :minority_cannot_win => cli.report(cli.invalid("districts", why_unwinnable(shape)))
      :gave_up => io.report(1, "districts: found no puzzle for seed {seed}. Try another")
    }
  }

  folder: Path = options.out?.path() else "."
  save_pages(folder, recipe, puzzle) catch e { return io.report(1, "districts: {e}") }
  0
}
