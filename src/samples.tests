// Names, links and page sizes for the tests of several modules.
import random
import ./links { Link }
import ./names { Name }

// Pages this small split after a few names.
pub type SmallCapacity = Int where 3 <= it <= 6

pub fn parse_all(typed: Str) -> List<Name> { typed.words().map(word => names.parse(word)) }

// Short words in few letters, so that ties and repeats are common.
pub fn crowded_word(edit rng: random.Rng) -> Text {
  var word = ""
  for _ in 0..=rng.below(5) { word.add(["a", "b", "र"][rng.below(3)]) }
  word
}

pub fn crowded(edit rng: random.Rng, count: Size) -> List<Name> {
  List.filled_by(count, _ => names.parse(crowded_word(edit rng)))
}

pub fn link(variant: Str, official: Str) -> Link {
  Link { variant: names.parse(variant), official: names.parse(official) }
}
