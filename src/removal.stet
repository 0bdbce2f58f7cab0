// Takes names off file, but leaves an official name that still has a variant.
import ./links { Link }
import ./model { AllLinks }
import ./names { Name }
import ./pager { Pager, file_is_faithful, index_is_faithful }
import ./tree { Spellings, has_letters }

// Each of these names is as it was on file.
pub type Fate = removed(Name) | has_variants(Name) | not_on_file

// Takes names off file with their links, and returns what became of each in turn.
pub fn remove(edit register: Pager, batch: [Name]) -> List<Fate> {
  spec was = old register
  claim if succeeds and was.is_soundly_linked() and file_is_faithful() and index_is_faithful() {
    register.is_soundly_linked() and every name: Name {
      register.on_file().has(name)
        == (was.on_file().has(name)
          and (not has_letters(batch, name.letters) or is_official(register.links, name.letters)))
    }
  }

  // Only the links of the batch's own variants go.
  claim if succeeds and index_is_faithful() {
    every link: Link {
      register.links.has(link)
        == (was.links.has(link) and not has_letters(batch, link.variant.letters))
    }
  }

  // What it reports as removed or not on file is true.
  claim if succeeds and was.is_sound() and file_is_faithful() {
    are_reported(was.on_file(), batch, result)
  }

  dropped = register.links_at(:variant, batch)
  staying = officials_left(register.links_at(:official, batch), Set.of(dropped))
  register.change_links(dropped, [])

  // The names that stay are just those of the batch that still have a variant.
  prove if index_is_faithful() {
    every name in batch {
      staying.has(name.letters) == is_official(register.links, name.letters)
    }
  }

  removed = tree.remove(edit register, batch.filter(name => not staying.has(name.letters)))

  // Each of the others has gone, if it was on file.
  prove if was.is_sound() and file_is_faithful() {
    every name in batch {
      if has_letters(was.on_file(), name.letters) and not staying.has(name.letters) {
        has_letters(removed, name.letters)
      }
    }
  }

  fates(batch, staying, removed)
}

spec fn is_official(all: AllLinks, letters: [Char]) -> Bool {
  any link: Link { all.has(link) and link.official.letters == letters }
}

// The official names of those links that aren't dropped.
fn officials_left(found: [Link], dropped: Set<Link>) -> Spellings {
  claim every letters: List<Char> {
    result.has(letters)
      == any link in found { not dropped.has(link) and link.official.letters == letters }
  }

  left = found.filter(link => not dropped.has(link))
  Map.of(left, link => (link.official.letters, link.official.spelling))
}

// A name that the register `had` is only removed the first time that the batch has its letters.
spec fn are_reported(had: [Name], batch: [Name], report: [Fate]) -> Bool {
  report.size == batch.size and every at, name in batch {
    match report[at] {
      :removed(found) => had.has(found)
        and found.letters == name.letters
        and not has_letters(batch[..at], name.letters)
      :not_on_file => not has_letters(had, name.letters) or has_letters(batch[..at], name.letters)
      :has_variants(found) => found.letters == name.letters
    }
  }
}

fn fates(batch: [Name], staying: Spellings, removed: [Name]) -> List<Fate> {
  claim are_reported(removed, batch, result)
  claim every at, fate in result { (fate is :has_variants(_)) == staying.has(batch[at].letters) }

  var unreported = Map.of(removed, name => (name.letters, name.spelling)), report = List<Fate>()
  spec all = unreported
  for at, name in batch {
    invariant every letters: List<Char> {
      staying.has(letters)
        or unreported.get(letters)
          == if has_letters(batch[..at], letters) { none } else { all.get(letters) }
    }

    invariant are_reported(removed, batch[..at], report)

    if staying.get(name.letters) is some(spelling) {
      report.push(:has_variants(Name { ..name, spelling }))
    } else if unreported.swap_remove(name.letters) is some(spelling) {
      report.push(:removed(Name { ..name, spelling }))
    } else {
      report.push(:not_on_file)
    }
  }

  report
}
