// Corrects the spelling of one name, both in the tree and in its links.
import ./filed
import ./links { Link }
import ./names { Name, ValidName }
import ./pager { Pager }
import ./tree

// Each of these names is as it was on file.
pub type Fate = renamed(Name) | unchanged | not_on_file
pub type Refusal = legacy(Name) | taken_by(Name)

pub fn rename(edit register: Pager, typed: Name, corrected: ValidName) -> Fate {
  on_file = filed.look_up(register, [typed, corrected])
  former = on_file.get(typed) else return :not_on_file
  if former.spelling == corrected.spelling { return :unchanged }
  if former.is_legacy() { fail Refusal.legacy(former) }
  if on_file.get(corrected) is some(other) and other != former { fail Refusal.taken_by(other) }

  refile(edit register, former, corrected)
  relink(edit register, former, corrected)
  :renamed(former)
}

// Other letters may belong in another page.
fn refile(edit register: Pager, former: Name, corrected: ValidName) {
  _ = tree.remove(edit register, [former])
  tree.add_new(edit register, [corrected])
}

// A link holds both spellings, so it's made again even if the letters are the same.
fn relink(edit register: Pager, former: Name, corrected: Name) {
  as_variant = register.links_at(:variant, [former])
  as_official = register.links_at(:official, [former])
  made = as_variant.map(link => Link { ..link, variant: corrected })
    + as_official.map(link => Link { ..link, official: corrected })

  register.change_links(as_variant + as_official, made)
}
