// A link says that a name is a variant of a village's official name.
import ./names { Name }

// Both names are as they're on file.
pub data Link { variant: Name, official: Name }

pub type End = variant | official

pub fn Link.name_at(self, end: End) -> read Name {
  match end {
    :variant => @variant
    :official => @official
  }
}

// Some links in memory, which can be found by either end.
pub type Links { officials: Map<Name, Name> = Map(), variants: Map<Name, List<Name>> = Map() }

pub fn Links.of(found: Set<Link>) -> Links {
  var links = Links {}
  for link in found { links.put(link.variant, link.official) }
  links
}

pub fn Links.all(self) -> Set<Link> {
  Set.of(@officials.map((variant, official) => Link { variant, official }))
}

pub fn Links.official_of(self, variant: Name) -> Name? { copy @officials.get(variant) }

// Makes a name, and any variants of its own, variants of `official`. Returns that name, and then
// the others in order of their letters.
pub fn Links.merge(edit self, name: Name, official: Name) -> List<Name> {
  var moving = @variants.swap_remove(name) else []
  moving.sort_by(variant => variant.letters[..])
  moving.insert(0, name)
  for variant in moving { @put(variant, official) }
  moving
}

fn Links.put(edit self, variant: Name, official: Name) {
  @officials[variant] = official
  @variants.get_or_insert(official, []).push(variant)
}
