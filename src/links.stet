// A link says that a name is a variant of a village's official name.
import ./names { Name }

// Both names are as they're on file.
pub data Link { variant: Name, official: Name }

pub type End = variant | official

pub fn Link.name_at(self, end: End) -> read Name {
  match end {
    :variant => @variant
    :official => @official
  }
}

// Some links in memory, which can be found by either end.
pub type Links {
  pub readonly officials: Map<Name, Name> = Map(),  // Each variant's official name.
  variants: Map<Name, List<Name>> = Map(),
}
  claim every variant, official in @officials {
    @variants.get(official) is some(own) and own.has(variant)
  }
  claim every official, own in @variants {
    every variant in own { @officials.get(variant) == official }
  }

pub fn Links.of(officials: Map<Name, Name>) -> Links {
  claim every name: Name { result.officials.get(name) == officials.get(name) }

  var links = Links {}
  for variant, official in officials {
    invariant every name: Name {
      links.officials.get(name) == if _rest.has(name) { none } else { officials.get(name) }
    }

    links.put(variant, official)
  }

  links
}

// Makes a name, and any variants of its own, variants of `official`. Returns that name, and then
// the others in order of their letters.
pub fn Links.merge(edit self, name: Name, official: Name) -> List<Name> {
  require not @officials.has(name)
  claim every other: Name {
    @officials.get(other)
      == if other == name or (old @officials).get(other) == name {
        some(official)
      } else {
        (old @officials).get(other)
      }
  }

  moving = [name] + @take_variants(name).sorted_by(variant => variant.letters[..])
  spec others = @officials
  for at, variant in moving {
    invariant every other: Name {
      @officials.get(other)
        == if moving[..at].has(other) { some(official) } else { others.get(other) }
    }

    @put(variant, official)
  }

  moving
}

fn Links.take_variants(edit self, official: Name) -> List<Name> {
  claim every name: Name {
    result.has(name) == ((old @officials).get(name) == official)
      and @officials.get(name) == if result.has(name) { none } else { (old @officials).get(name) }
  }

  own = @variants.swap_remove(official) else []
  for variant in own { @officials.swap_remove(variant) }
  own
}

fn Links.put(edit self, variant: Name, official: Name) {
  proved require not @officials.has(variant) or @officials.get(variant) == official
  claim every name: Name {
    @officials.get(name)
      == if name == variant { some(official) } else { (old @officials).get(name) }
  }

  @officials[variant] = official
  @variants.get_or_insert(official, []).push(variant)
}
