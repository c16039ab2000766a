// A town's ways are all its legal divisions, whoever wins them. Their number gives its level.
import ./rules { Division }
import ./search { Catalog }
import ./town { Town }

// A large town has millions of ways, so the count stops once it's past this.
const most_counted = 1000

pub type Ways = exactly(Size) | over_most_counted
pub type Level = easy | medium | hard

pub spec data Listing { divisions: List<Division> }

// The 1,000 is written out on purpose, so that a slip in `most_counted` can't change the claims
// along with the code.
pub spec fn Ways.is_shown_by(self, town: Town, listed: [Division]) -> Bool {
  rules.are_different_divisions(town, listed) and match self {
    :exactly(count) =>
      count <= 1000 and listed.size == count and rules.has_every_division(town, listed)
    :over_most_counted => listed.size > 1000
  }
}

// Someone could list that many different divisions, and if the count is exact, no others.
pub spec fn Ways.is_true_of(self, town: Town) -> Bool {
  any listing: Listing { @is_shown_by(town, listing.divisions) }
}

pub fn Ways.of(catalog: Catalog) -> Ways {
  claim result.is_true_of(catalog.town)

  found = catalog.divisions(most_counted + 1)
  if found.size > most_counted { :over_most_counted } else { :exactly(found.size) }
}

pub fn Ways.level(self) -> Level {
  claim (result == :easy) == (self is :exactly(count) and count <= 9)
  claim (result == :medium) == (self is :exactly(count) and 10 <= count <= 49)

  match self {
    :exactly(count) if count < 10 => :easy
    :exactly(count) if count < 50 => :medium
    :exactly(_) | :over_most_counted => :hard
  }
}

pub fn Ways.in_words(self) -> Text {
  match self {
    :exactly(count) => "{count.with_commas()} ways"
    :over_most_counted => "over {most_counted.with_commas()} ways"
  }
}
