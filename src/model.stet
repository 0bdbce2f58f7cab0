// A description of a whole tree, for the claims about a search. The program never builds one.
import ./distance { edits }
import ./names { Name }
import ./page { Address, Entry, Page }

// A page, with its representative and every name that's beneath it.
pub data Node { page: Page, representative: List<Char>, names: List<Name> }

pub data Model { nodes: Map<Address, Node> = Map() }

pub fn unknown() -> ProofOnly<Model> { proof_only(Model {}) }

pub spec fn names_at(model: Model, address: Address) -> [Name] {
  if model.nodes.get(address) is some(node) { node.names } else { [] }
}

pub spec fn names_under(model: Model, entry: Entry) -> [Name] {
  if entry.branch is some(branch) { names_at(model, branch.address) } else { [entry.name] }
}

pub spec fn is_represented_by(model: Model, address: Address, letters: [Char]) -> Bool {
  model.nodes.get(address) is some(node) and node.representative == letters
}

// The entry's distances are true, in a page that has this representative.
pub spec fn is_sound_entry(model: Model, representative: [Char], entry: Entry) -> Bool {
  entry.offset == edits(representative, entry.name.letters)
    and if entry.branch is some(branch) {
      is_represented_by(model, branch.address, entry.name.letters)
        and every name in names_at(model, branch.address) {
          edits(entry.name.letters, name.letters) <= branch.radius
        }
    }
}

pub spec fn is_sound_node(model: Model, node: Node) -> Bool {
  node.names == node.page.entries.flat_map(entry => names_under(model, entry))
    and every entry in node.page.entries { is_sound_entry(model, node.representative, entry) }
}

// This asks no more than the audit checks.
pub spec fn is_sound(model: Model, root: Address) -> Bool {
  is_represented_by(model, root, page.root_representative)
    and every _, node in model.nodes { is_sound_node(model, node) }
}
