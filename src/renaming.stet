// Corrects the spelling of one name, both in the tree and in its links.
part proofs/renaming

import ./links { Link }
import ./meaning
import ./model { AllLinks }
import ./names { Name, ValidName }
import ./pager { Pager, Summary, file_is_faithful, index_is_faithful }
import ./tree { has_letters }

// Each of these names is as it was on file.
pub type Fate = renamed(Name) | unchanged | not_on_file
pub type Refusal = legacy(Name) | taken_by(Name)

pub fn rename(edit register: Pager, typed: Name, corrected: ValidName) -> Fate {
  spec was = old register

  // One name's spelling changes, on file and in its links, and nothing else does.
  claim if succeeds and was.is_soundly_linked() and file_is_faithful() and index_is_faithful() {
    register.is_soundly_linked()
      and if result is :renamed(former) {
        is_replaced(was.on_file(), former, corrected, register.on_file())
          and are_respelled(was.links, former, corrected, register.links)
      }
  }

  claim if fails Refusal or (succeeds and result is not :renamed(_)) { identical(register, was) }

  // What it reports is true.
  claim if succeeds and was.is_sound() and file_is_faithful() {
    match result {
      :renamed(former) => was.on_file().has(former)
        and is_spelled_like(former, typed)
        and former.spelling != corrected.spelling
      :unchanged => any name in was.on_file() {
        is_spelled_like(name, typed) and name.spelling == corrected.spelling
      }
      :not_on_file => not has_letters(was.on_file(), typed.letters)
        and every name in was.on_file() { names.legacy_form(typed.spelling) != name }
    }
  }

  // Two names never become one, and a legacy name stays as it was filed.
  claim if succeeds and was.is_sound() and file_is_faithful() and result is :renamed(former) {
    every name in was.on_file() {
      if name == former { not name.is_legacy() } else { name.letters != corrected.letters }
    }
  }

  // A legacy name's spelling never reaches its look-alike, and is never given to another name.
  claim if succeeds and was.is_sound() and file_is_faithful() and result is :renamed(former) {
    every name in was.on_file() {
      names.legacy_form(corrected.spelling) != name
        and (names.legacy_form(typed.spelling) != name or name == former)
    }
  }

  // It only refuses for a reason that's true.
  claim if fails Refusal(refusal) and was.is_sound() and file_is_faithful() {
    match refusal {
      :legacy(name) => was.on_file().has(name) and is_spelled_like(name, typed) and name.is_legacy()
      :taken_by(name) => was.on_file().has(name)
        and is_spelled_like(name, corrected)
        and any former in was.on_file() { is_spelled_like(former, typed) and former != name }
    }
  }

  on_file = meaning.by_add_rule(register, [typed, corrected])
  former = on_file.get(typed) else return :not_on_file
  if former.spelling == corrected.spelling { return :unchanged }
  if former.is_legacy() { fail Refusal.legacy(former) }
  if on_file.get(corrected) is some(other) and other != former { fail Refusal.taken_by(other) }

  refile(edit register, former, corrected)
  relink(edit register, former, corrected)
  proof if was.is_soundly_linked() and file_is_faithful() and index_is_faithful() {
    prove has_one_spelling(was.links, former)
    respelling(was, former, corrected, register)
  }

  :renamed(former)
}

// Other letters may belong in another page.
fn refile(edit register: Pager, former: Name, corrected: ValidName) {
  spec had = (old register).on_file()
  spec is_free = every name in had { name == former or name.letters != corrected.letters }

  claim identical(register.links, old register.links)
  claim if succeeds
      and (old register).is_sound()
      and had.has(former)
      and is_free
      and file_is_faithful() {
    register.is_sound() and is_replaced(had, former, corrected, register.on_file())
  }

  _ = tree.remove(edit register, [former])
  tree.add_new(edit register, [corrected])
}

// A link holds both spellings, so it's made again even if the letters are the same.
fn relink(edit register: Pager, former: Name, corrected: Name) {
  spec had = old register.links
  claim identical(register.pages, old register.pages)
    and register.summary
      == Summary { ..old register.summary, link_root: register.summary.link_root }

  claim if succeeds and had.are_flat() and has_one_spelling(had, former) and index_is_faithful() {
    are_respelled(had, former, corrected, register.links)
  }

  as_variant = register.links_at(:variant, [former])
  as_official = register.links_at(:official, [former])
  made = as_variant.map(link => Link { ..link, variant: corrected })
    + as_official.map(link => Link { ..link, official: corrected })

  prove if had.are_flat() and has_one_spelling(had, former) and index_is_faithful() {
    every link in made {
      any earlier in as_variant + as_official { link == respelled(earlier, former, corrected) }
    }
  }

  register.change_links(as_variant + as_official, made)
}
