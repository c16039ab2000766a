// The command: makes one puzzle or a set, and saves the pages.
import cli
import io
import ./class_set { Entry, OnlyLevel, TooFew }
import ./maker { Recipe }
import ./output
import ./request { Count, Request }
import ./rivers { RiverCount }
import ./shape { Shape, Side }
import ./ways { Level }

// A seed that the program picks is short enough to type in from a printed page.
const fresh_seeds = 1_000_000

// Makes a puzzle in which a town is cut into districts so that the smaller party wins most of them,
// and saves its sheet and its key as SVG.
data Options {
  districts: Side = 5,     // how many districts the town has
  size: Side = 5,          // how many households each district has
  rivers: RiverCount = 2,  // how many rivers the town has
  seed: u64?,              // which puzzle to make; without it, one is picked at random
  level: Level?,           // try seeds upward, and take only towns of this level
  count: Count?,           // make a set with different answers, and save two files to print it from
  example: Bool,           // shade one district on each sheet, to show what a district is
  out: cli.File?,          // the folder to save in, if not the current one
}

Options is cli.Cli { level as "--level", out as "-o --out FOLDER" }

fn Options.request(self) -> Request {
  shape = Shape { districts: @districts, district_size: @size }
  seed = @seed else u64(Random.below(fresh_seeds))
  start = Recipe { shape, rivers: @rivers, seed }
  Request { start, level: @level, count: @count, with_example: @example }
}

fn why_unwinnable(shape: Shape) -> LogLine {
  (needed, total) = (shape.fewest_to_win(), shape.household_count())
  "no smaller party can win this town, since that takes {needed} of the {total} households"
}

fn why_only(level: Level) -> LogLine {
  "every town of this size with no rivers is {level.name}. Try that level, or add rivers"
}

// A count is advised with its seed, since a search from another seed may find fewer.
fn why_too_few(request: Request, too_few: TooFew) -> LogLine {
  (seed, skips) = (request.start.seed, class_set.most_skips_in_a_row)
  fewer: LogLine = if too_few.found > 0 { "--seed {seed} --count {too_few.found}, or " } else { "" }
  why: LogLine = match too_few.stop {
    :no_more_seeds => "the seeds ran out. Try a lower --seed"
    :too_many_skips =>
      "{skips} seeds in a row were skipped. Try {fewer}another size or number of rivers"
  }

  "found only {too_few.found} of {request.puzzle_count()} puzzles before {why}"
}

// Nothing is saved until every puzzle has been found.
fn make_and_save(request: Request, folder: Path) {
  entries: List<Entry> = if request.is_a_search() {
    class_set.choose(request)
  } else {
    [Entry { recipe: request.start, puzzle: maker.make(request.start) }]
  }

  output.save(folder, request, entries)
}

fn refuse(reason: LogLine) -> u8 { cli.report(cli.invalid("districts", reason)) }

fn main() -> u8 {
  options = cli.read<Options>("districts") catch e { return cli.report(e) }
  request = options.request()
  make_and_save(request, options.out?.path() else ".") catch failure {
    return match failure {
      maker.Failure(:minority_cannot_win) => refuse(why_unwinnable(request.start.shape))
      maker.Failure(:gave_up) =>
        io.report(1, "districts: found no puzzle for seed {request.start.seed}. Try another")
      OnlyLevel(only) => refuse(why_only(only.level))
      TooFew(too_few) => io.report(1, "districts: {why_too_few(request, too_few)}")
      io.Error(e) if e.reason is :denied =>
        io.report(1, "districts: {e}. If the path goes through a link, name the real folder")
      io.Error(e) => io.report(1, "districts: {e}")
    }
  }

  0
}
