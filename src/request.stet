// What one run of the command is asked to make.
import ./maker { Recipe }
import ./ways { Level }

pub type Count = Int where 1 <= it <= 40

pub data Request {
  start: Recipe,               // It has the first seed to try.
  level: Level? = none,        // Without one, any level will do.
  count: Count? = none,        // Without one, there's one puzzle and no set.
  with_example: Bool = false,  // This changes the pages, and never the puzzles.
}

pub fn Request.is_for_a_set(self) -> Bool { @count is not none }
pub fn Request.puzzle_count(self) -> Count { @count else 1 }
pub fn Request.allows(self, level: Level) -> Bool { @level is none or @level == level }

// Any other request is for the puzzle of just its own seed.
pub fn Request.is_a_search(self) -> Bool { @level is not none or @is_for_a_set() }

// Returns the request that makes one of this request's puzzles alone, with the same pages.
pub fn Request.narrowed_to(self, recipe: Recipe) -> Request {
  Request { start: recipe, with_example: @with_example }
}

// The line at the foot of a page is the command that makes this request again.
pub fn Request.foot(self) -> Text {
  var line = "districts --districts {@start.shape.districts} --size {@start.shape.district_size}"
    + " --rivers {@start.rivers} --seed {@start.seed}"
  if @level is some(level) { line += " --level {level.name}" }
  if @count is some(count) { line += " --count {count}" }
  if @with_example { line += " --example" }
  line
}
