// Chooses puzzles for a class, by trying one seed after another. The foot of a page of answers has
// to go on making the same set, so nothing that decides which seeds are taken may ever change.
import ./lots { Lots }
import ./maker { Recipe }
import ./puzzle { Puzzle }
import ./request { Request }
import ./rules
import ./search { Catalog }
import ./town { Town }
import ./ways { Level, Ways }

pub const most_skips_in_a_row = 200

pub data Entry { recipe: Recipe, puzzle: Puzzle }

// Every town of the size has this level, since it has no rivers.
pub data OnlyLevel { level: Level }

pub type Stop = too_many_skips | no_more_seeds
pub data TooFew { found: Size, stop: Stop }

// Refuses what no seed could give, since skipping 200 large towns would take minutes.
fn check(request: Request) {
  shape = request.start.shape
  if shape.minority_size() is none { fail maker.Failure.minority_cannot_win }
  if request.start.rivers > 0 { return }
  level = Ways.of(Catalog(Town { shape, rivers: [] })).level()
  if not request.allows(level) { fail OnlyLevel { level } }
}

spec fn is_as_requested(request: Request, entry: Entry) -> Bool {
  entry.recipe.shape == request.start.shape
    and entry.puzzle.town.shape == request.start.shape
    and entry.recipe.rivers == request.start.rivers
    and entry.puzzle.town.rivers.size == request.start.rivers
    and entry.recipe.seed >= request.start.seed
    and (request.level is none or request.level == entry.puzzle.ways.level())
}

spec fn is_made_alone_too(entry: Entry) -> Bool {
  if maker.make(entry.recipe) returns alone { entry.puzzle == alone }
}

spec fn are_in_order_and_differ(entries: [Entry]) -> Bool {
  every i in 0..entries.size {
    every j in 0..i {
      entries[j].recipe.seed < entries[i].recipe.seed
        and entries[j].puzzle.answer != entries[i].puzzle.answer
    }
  }
}

// Returns none if the seed is to be skipped.
fn entry_for(request: Request, seed: u64, taken: [Entry]) -> Entry? {
  recipe = Recipe { ..request.start, seed }
  puzzle = maker.make(recipe) catch :gave_up { return none }
  if not request.allows(puzzle.ways.level()) { return none }
  if taken.any(entry => entry.puzzle.answer == puzzle.answer) { return none }
  Entry { recipe, puzzle }
}

pub fn choose(request: Request) -> List<Entry> {
  claim if succeeds {
    result.size == (request.count else 1) and are_in_order_and_differ(result)
  }

  claim if succeeds {
    every entry in result { is_as_requested(request, entry) and is_made_alone_too(entry) }
  }

  check(request)
  var taken = List<Entry>(), seed = request.start.seed, skips = 0
  loop {
    invariant seed >= request.start.seed and are_in_order_and_differ(taken)
    invariant every entry in taken {
      is_as_requested(request, entry) and is_made_alone_too(entry) and entry.recipe.seed < seed
    }

    if entry_for(request, seed, taken) is some(entry) {
      taken.push(entry)
      skips = 0
    } else {
      skips += 1
    }

    if taken.size == request.puzzle_count() { return taken }
    if skips == most_skips_in_a_row { fail TooFew { found: taken.size, stop: :too_many_skips } }
    seed = seed.checked_add(1) else fail TooFew { found: taken.size, stop: :no_more_seeds }
  }
}

// So no pupil can copy from another: whatever solves one sheet, in any order, doesn't solve a sheet
// whose answer is different.
pub proof fn no_drawing_solves_both(ours: Puzzle, theirs: Puzzle, drawn: [Lots]) {
  require ours.town.shape == theirs.town.shape and ours.answer != theirs.answer
  claim not (rules.meets_goal(:purple, ours.town, ours.households, drawn)
    and rules.meets_goal(:purple, theirs.town, theirs.households, drawn))

  ours.has_just_one_answer(drawn)
  theirs.has_just_one_answer(drawn)
  if is_permutation(ours.answer, theirs.answer) {
    rules.a_grouping_has_one_order(
      ours.town,
      theirs.town,
      ours.town.shape.all_lots(),
      ours.answer,
      theirs.answer,
    )
  }
}
