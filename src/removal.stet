// Takes names off file, but leaves an official name that still has a variant.
import ./links { Link }
import ./model { AllLinks }
import ./names { Name }
import ./pager { Pager, file_is_faithful, index_is_faithful }
import ./tree { Spellings, has_letters }

pub type Fate = removed(Text) | has_variants(Text) | not_on_file

// Takes names off file with their links, and returns what became of each in turn.
pub fn remove(edit register: Pager, batch: [Name]) -> List<Fate> {
  spec was = old register
  claim if succeeds and was.is_soundly_linked() and file_is_faithful() and index_is_faithful() {
    register.is_soundly_linked() and every name: Name {
      register.on_file().has(name)
        == (was.on_file().has(name)
          and (not has_letters(batch, name.letters) or is_official(register.links, name.letters)))
    }
  }

  // Only the links of the batch's own variants go.
  claim if succeeds and index_is_faithful() {
    every link: Link {
      register.links.has(link)
        == (was.links.has(link) and not has_letters(batch, link.variant.letters))
    }
  }

  dropped = register.links_at(:variant, batch)
  staying = officials_left(register.links_at(:official, batch), Set.of(dropped))
  register.change_links(dropped, [])
  removed = tree.remove(edit register, batch.filter(name => not staying.has(name.letters)))
  fates(batch, staying, removed)
}

spec fn is_official(all: AllLinks, letters: [Char]) -> Bool {
  any link: Link { all.has(link) and link.official.letters == letters }
}

// The official names of those links that aren't dropped.
fn officials_left(found: [Link], dropped: Set<Link>) -> Spellings {
  claim every letters: List<Char> {
    result.has(letters)
      == any link in found { not dropped.has(link) and link.official.letters == letters }
  }

  left = found.filter(link => not dropped.has(link))
  Map.of(left, link => (link.official.letters, link.official.spelling))
}

// `removed` has the tree's answer for each name that isn't staying.
fn fates(batch: [Name], staying: Spellings, removed: [Text?]) -> List<Fate> {
  var answered = 0
  batch.map(name => {
    if staying.get(name.letters) is some(spelling) { return Fate.has_variants(spelling) }
    answered += 1
    if removed[answered - 1] is some(spelling) { Fate.removed(spelling) } else { Fate.not_on_file }
  })
}
