// What the command says when it can't do what was asked.
import io
import ./class_set { TooFew }
import ./request { Request }
import ./shape { Shape }
import ./ways { Level }

pub fn unwinnable(shape: Shape) -> LogLine {
  (needed, total) = (shape.fewest_to_win(), shape.household_count())
  "no smaller party can win this town, since that takes {needed} of the {total} households"
}

pub fn only_level(level: Level) -> LogLine {
  "every town of this size with no rivers is {level.name}. Try that level, or add rivers"
}

pub fn no_puzzle(seed: u64) -> LogLine { "found no puzzle for seed {seed}. Try another" }

// A count is advised with its seed, since a search from another seed may find fewer.
pub fn too_few(request: Request, shortfall: TooFew) -> LogLine {
  (seed, found, skips) = (request.start.seed, shortfall.found, class_set.most_skips_in_a_row)
  fewer: LogLine = if found > 0 { "--seed {seed} --count {found}, or " } else { "" }
  why: LogLine = match shortfall.stop {
    :no_more_seeds => "the seeds ran out. Try a lower --seed"
    :too_many_skips =>
      "{skips} seeds in a row were skipped. Try {fewer}another size or number of rivers"
  }

  "found only {found} of {request.puzzle_count()} puzzles before {why}"
}

// Access is denied to a link that leads out of the folders that package.stet allows.
pub fn not_saved(error: io.Error) -> LogLine {
  if error.reason is not :denied { return "{error}" }
  "{error}. If the path goes through a link, name the real folder"
}
