// A town's ways are all its legal divisions, whoever wins them. Their number gives its level.
import ./search { Catalog }

// A large town has millions of ways, so the count stops once it's past this.
const most_counted = 1000

pub type Ways = exactly(Size) | over_most_counted
pub type Level = easy | medium | hard

pub fn Ways.of(catalog: Catalog) -> Ways {
  found = catalog.divisions(most_counted + 1)
  if found.size > most_counted { :over_most_counted } else { :exactly(found.size) }
}

pub fn Ways.level(self) -> Level {
  match self {
    :exactly(count) if count < 10 => :easy
    :exactly(count) if count < 50 => :medium
    :exactly(_) | :over_most_counted => :hard
  }
}

pub fn Ways.in_words(self) -> Text {
  match self {
    :exactly(count) => "{count.with_commas()} ways"
    :over_most_counted => "over {most_counted.with_commas()} ways"
  }
}
