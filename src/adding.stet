// Puts names on file, apart from those that mean a name that's there already.
import ./meaning
import ./names { Name }
import ./pager { Pager, file_is_faithful }
import ./tree

// Returns, for each name in turn, the spelling that was already on file, or none if it was added.
pub fn add(edit register: Pager, batch: [Name]) -> List<Text?> {
  spec was_sound = (old register).is_sound()
  spec had = (old register).on_file()
  claim if succeeds and was_sound and file_is_faithful() {
    register.is_sound()
      and result.size == batch.size
      and are_added(had, batch, result, register.on_file())
  }

  // No split touches a link.
  claim identical(register.links, old register.links)
    and register.summary.link_root == old register.summary.link_root

  // No legacy name gets a second copy of its spelling.
  claim if succeeds and was_sound and file_is_faithful() {
    every at, found in result {
      if names.legacy_form(batch[at].spelling) is some(form) and had.has(form) { found is not none }
    }
  }

  var on_file = meaning.by_add_rule(register, batch, :legacy_first)
  var added = List<Name>(), earlier = List<Text?>()
  for at, name in batch {
    invariant earlier.size == at and added == reported_as_added(batch, earlier)
    invariant if was_sound and file_is_faithful() {
      on_file.agrees_with(had + added, batch) and (had + added).all_distinct(each => each.letters)
    }

    invariant if was_sound and file_is_faithful() { are_added(had, batch, earlier, had + added) }
    invariant if was_sound and file_is_faithful() {
      every done, found in earlier {
        if names.legacy_form(batch[done].spelling) is some(form) and had.has(form) {
          found is not none
        }
      }
    }

    if on_file.get(name) is some(found) {
      earlier.push(found.spelling)
    } else {
      earlier.push(none)
      added.push(name)
      on_file.add(name)
    }
  }

  tree.add_new(edit register, added)
  earlier
}

// The register `has` what it `had` and the names that are reported as added, and no others. Each
// spelling that's reported in place of one is on file, and has that one's letters or is its own.
spec fn are_added(had: [Name], batch: [Name], earlier: [Text?], has: [Name]) -> Bool {
  earlier.size <= batch.size
    and is_permutation(has, had + reported_as_added(batch, earlier))
    and every at, found in earlier {
      if found is some(spelling) {
        has.has(Name { ..batch[at], spelling })
          or (spelling == batch[at].spelling and any name in had { name.spelling == spelling })
      }
    }
}

spec fn reported_as_added(batch: [Name], earlier: [Text?]) -> [Name] {
  if earlier.is_empty() or earlier.size > batch.size { return [] }
  at = earlier.size - 1
  reported_as_added(batch, earlier[..at]) + if earlier[at] is none { [batch[at]] } else { [] }
}
