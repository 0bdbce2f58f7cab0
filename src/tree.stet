// The tree of names. It adds and removes them, keeping every offset and radius exact, looks them up
// by their exact letters, and lists them all. Finding the closest ones is in search.stet.
part tree/insert, tree/remove, tree/radius, proofs/tree

import ./distance
import ./model { Pages, are_measured_from, is_radius }
import ./names { Name }
import ./page { Address, Branch, Entry, Page }
import ./pager { Pager, file_is_faithful }
import ./split

// Adds names that the caller has already looked up and found to be new.
pub fn add_new(edit register: Pager, batch: [Name]) {
  spec had = (old register).on_file()
  spec can_add = (old register).is_sound() and (had + batch).all_distinct(name => name.letters)
  claim if succeeds and can_add and file_is_faithful() {
    register.is_sound() and is_permutation(register.on_file(), had + batch)
  }

  claim identical(register.links, old register.links)
    and register.summary.link_root == old register.summary.link_root

  for at, name in batch {
    invariant if can_add and file_is_faithful() {
      register.is_tree()
        and is_permutation(register.on_file(), had + batch[..at])
        and register.summary.name_count == had.size + at
    }

    insert(edit register, name)
  }
}

// Removes the names that have the letters of these, and returns them as they were on file.
pub fn remove(edit register: Pager, batch: [Name]) -> List<Name> {
  spec had = (old register).on_file()
  claim if succeeds and (old register).is_sound() and file_is_faithful() {
    register.is_sound()
      and (every name: Name {
        register.on_file().has(name) == (had.has(name) and not has_letters(batch, name.letters))
      })
      and every name: Name {
        result.has(name) == (had.has(name) and has_letters(batch, name.letters))
      }
  }

  // No link is touched, even if a representative goes.
  claim identical(register.links, old register.links)
    and register.summary.link_root == old register.summary.link_root

  var removed = List<Name>()
  wanted = wanted_letters(batch)
  _ = remove_beneath(
    edit register,
    register.summary.root,
    proof_only(page.root_representative),
    wanted,
    edit removed,
  )
  proof if (old register).is_sound() and file_is_faithful() {
    thinning(had, wanted, removed, register.on_file())
  }

  register.summary.name_count -= removed.size
  lower_root(edit register)
  removed
}

pub spec fn has_letters(among: [Name], letters: [Char]) -> Bool {
  any name in among { name.letters == letters }
}

// Those of the names that are on file with just that spelling.
pub fn on_file_among(register: Pager, sought: [Name]) -> Set<Name> {
  claim if succeeds and register.is_sound() and file_is_faithful() {
    every name: Name {
      result.has(name) == (sought.has(name) and register.on_file().has(name))
    }
  }

  found = spellings_among(register, sought)
  Set.of(sought.filter(name => found.get(name.letters) == name.spelling))
}

// The spellings that are on file with the letters of these names.
pub fn spellings_among(register: Pager, sought: [Name]) -> Spellings {
  claim if succeeds and register.is_sound() and file_is_faithful() {
    are_spellings_among(result, register.on_file(), sought)
  }

  var found = Spellings()
  look_up(register, register.summary.root, wanted_letters(sought), edit found)
  found
}

pub spec fn are_spellings_among(found: Spellings, on_file: [Name], sought: [Name]) -> Bool {
  (every letters, spelling in found { on_file.has(Name { spelling, letters }) })
    and every name in on_file {
      if has_letters(sought, name.letters) { found.has(name.letters) }
    }
}

// Every name on file, in order of its letters.
pub fn all_names(register: Pager) -> List<Name> {
  spec is_sound = register.pages.is_sound_at(register.summary.root, page.root_representative)
  claim if succeeds and is_sound and file_is_faithful() {
    is_permutation(result, register.on_file())
  }

  claim if succeeds {
    every at in 1..result.size { result[at - 1].letters[..] <= result[at].letters[..] }
  }

  var found = List<Name>()
  collect(register, register.summary.root, edit found)
  found.sort_by(name => name.letters[..])
  found
}

fn collect(register: Pager, address: Address, edit found: List<Name>) {
  spec pages = register.pages
  claim if succeeds and pages.is_sound_beneath(address) and file_is_faithful() {
    found == old found + pages.names_at(address)
  }

  entries = register.read(address).value.entries
  for at, entry in entries {
    invariant if pages.is_sound_beneath(address) and file_is_faithful() {
      entries == pages.entries(address) and found == old found + pages.names_in(entries[..at])
    }

    match entry.branch {
      some(branch) => collect(register, branch.address, edit found)
      none => found.push(entry.name)
    }
  }
}

type Wanted = Set<List<Char>>
pub type Spellings = Map<List<Char>, Text>

fn wanted_letters(batch: [Name]) -> Wanted {
  claim every letters: List<Char> { result.has(letters) == has_letters(batch, letters) }

  Set.of(batch.map(name => name.letters))
}

// More names than this would rule out few branches, so it's quicker to read every page once.
const few_names = 16

fn may_hold(entry: Entry, wanted: Wanted) -> Bool {
  claim every letters: List<Char> {
    if wanted.has(letters) and distance.edits(entry.name.letters, letters) <= entry.radius() {
      result
    }
  } by {
    distance.is_symmetric(letters, entry.name.letters)
  }

  wanted.size > few_names
    or wanted.any(letters => distance.between(letters, entry.name.letters) <= entry.radius())
}

fn look_up(register: Pager, address: Address, wanted: Wanted, edit found: Spellings) {
  spec pages = register.pages
  claim if succeeds and pages.is_sound_beneath(address) and file_is_faithful() {
    are_looked_up(pages.names_at(address), wanted, old found, found)
  }

  entries = register.read(address).value.entries
  for at, entry in entries {
    invariant if pages.is_sound_beneath(address) and file_is_faithful() {
      entries == pages.entries(address)
        and are_looked_up(pages.names_in(entries[..at]), wanted, old found, found)
    }

    if entry.branch is some(branch) {
      if may_hold(entry, wanted) { look_up(register, branch.address, wanted, edit found) }
    } else if wanted.has(entry.name.letters) {
      found[entry.name.letters] = entry.name.spelling
    }
  }
}
