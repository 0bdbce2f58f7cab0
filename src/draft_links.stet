// A plan's working copy of the links that it may change. They can be found by either end.
import ./names { Name }

pub type DraftLinks {
  pub readonly officials: Map<Name, Name> = Map(),  // Each variant's official name.
  variants: Map<Name, List<Name>> = Map(),
}
  claim every variant, official in @officials {
    @variants.get(official) is some(own) and own.has(variant)
  }
  claim every official, own in @variants {
    every variant in own { @officials.get(variant) == official }
  }

pub fn DraftLinks.of(officials: Map<Name, Name>) -> DraftLinks {
  claim every name: Name { result.officials.get(name) == officials.get(name) }

  var draft = DraftLinks {}
  for variant, official in officials {
    invariant every name: Name {
      draft.officials.get(name) == if _rest.has(name) { none } else { officials.get(name) }
    }

    draft.put(variant, official)
  }

  draft
}

// Makes a name, and any variants of its own, variants of `official`. Returns that name, and then
// the others in order of their letters.
pub fn DraftLinks.merge(edit self, name: Name, official: Name) -> List<Name> {
  require not @officials.has(name)
  claim every other: Name {
    @officials.get(other)
      == if other == name or (old @officials).get(other) == name {
        some(official)
      } else {
        (old @officials).get(other)
      }
  }

  moving = [name] + @take_variants(name).sorted_by(variant => variant.letters[..])
  spec others = @officials
  for at, variant in moving {
    invariant every other: Name {
      @officials.get(other)
        == if moving[..at].has(other) { some(official) } else { others.get(other) }
    }

    @put(variant, official)
  }

  moving
}

fn DraftLinks.take_variants(edit self, official: Name) -> List<Name> {
  claim every name: Name {
    result.has(name) == ((old @officials).get(name) == official)
      and @officials.get(name) == if result.has(name) { none } else { (old @officials).get(name) }
  }

  own = @variants.swap_remove(official) else []
  for variant in own { @officials.swap_remove(variant) }
  own
}

fn DraftLinks.put(edit self, variant: Name, official: Name) {
  proved require not @officials.has(variant) or @officials.get(variant) == official
  claim every name: Name {
    @officials.get(name)
      == if name == variant { some(official) } else { (old @officials).get(name) }
  }

  @officials[variant] = official
  @variants.get_or_insert(official, []).push(variant)
}
