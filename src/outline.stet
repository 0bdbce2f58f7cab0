// Shows how the names are grouped: a line for each representative, above what it represents.
import ./page { Address }
import ./pager { Pager }

pub fn lines(register: Pager) -> List<Text> {
  var out = List<Text>()
  add_page(register, register.summary.root, "", edit out)
  out
}

fn add_page(register: Pager, address: Address, indent: Str, edit out: List<Text>) {
  for entry in register.read(address).value.entries.sorted_by(each => each.name.letters[..]) {
    if entry.branch is some(branch) {
      out.push("{indent}[{entry.name.spelling}] radius {branch.radius}")
      add_page(register, branch.address, "{indent}  ", edit out)
    } else {
      out.push("{indent}{entry.name.spelling}")
    }
  }
}
