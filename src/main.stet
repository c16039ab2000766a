// The command: reads the options, has the puzzles made and saved, and chooses the exit code.
import cli
import io
import ./class_set { Entry, OnlyLevel, TooFew }
import ./maker { Recipe }
import ./messages
import ./output
import ./request { Count, Request }
import ./rivers { RiverCount }
import ./shape { Shape, Side }
import ./ways { Level }

// A seed that the program picks is short enough to type in from a printed page.
const fresh_seeds = 1_000_000

// Makes a puzzle in which a town is cut into districts so that the smaller party wins most of them,
// and saves its sheet and its key as SVG.
data Options {
  districts: Side = 5,     // how many districts the town has
  size: Side = 5,          // how many households each district has
  rivers: RiverCount = 2,  // how many rivers the town has
  seed: u64?,              // which puzzle to make; without it, one is picked at random
  level: Level?,           // try seeds upward, and take only towns of this level
  count: Count?,           // make a set with different answers, and save two files to print it from
  example: Bool,           // shade one district on each sheet, to show what a district is
  out: cli.File?,          // the folder to save in, if not the current one
}

Options is cli.Cli { level as "--level", out as "-o --out FOLDER" }

fn Options.request(self) -> Request {
  shape = Shape { districts: @districts, district_size: @size }
  seed = @seed else u64(Random.below(fresh_seeds))
  start = Recipe { shape, rivers: @rivers, seed }
  Request { start, level: @level, count: @count, with_example: @example }
}

fn make_puzzles(request: Request) -> List<Entry> {
  if request.is_a_search() { return class_set.choose(request) }
  [Entry { recipe: request.start, puzzle: maker.make(request.start) }]
}

// Options that could never work exit with 2, like any other wrong ones.
fn refuse(reason: LogLine) -> u8 { cli.report(cli.invalid("districts", reason)) }

fn give_up(reason: LogLine) -> u8 { io.report(1, "districts: {reason}") }

fn main() -> u8 {
  options = cli.read<Options>("districts") catch e { return cli.report(e) }
  request = options.request()

  // Nothing is saved until every puzzle has been found.
  entries = make_puzzles(request) catch failure {
    return match failure {
      maker.Failure(:minority_cannot_win) => refuse(messages.unwinnable(request.start.shape))
      OnlyLevel(only) => refuse(messages.only_level(only.level))
      maker.Failure(:gave_up) => give_up(messages.no_puzzle(request.start.seed))
      TooFew(shortfall) => give_up(messages.too_few(request, shortfall))
    }
  }

  folder: Path = options.out?.path() else "."
  output.save(folder, request, entries) catch e { return give_up(messages.not_saved(e)) }
  0
}
