// Reads the villages that the links make.
import ./links { Link }
import ./names { Name }
import ./pager { Pager }

// The official name comes first, and then its variants in order of their letters.
pub type Village = List<Name>

pub fn all(register: Pager) -> List<Village> {
  found = register.all_links()
  found.chunks_by(link => link.official.letters[..]).map(own => village(own[0].official, own))
}

// A name that has no links is alone in its village.
pub fn of(register: Pager, name: Name) -> Village {
  official = copy register.links_at(:variant, [name]).first()?.official else name
  village(official, register.links_at(:official, [official]))
}

fn village(official: Name, own: [Link]) -> Village { [official] + own.map(link => link.variant) }

// The official name of each of these that's a variant.
pub fn officials_of(register: Pager, sought: [Name]) -> Map<Name, Name> {
  Map.of(register.links_at(:variant, sought), link => (link.variant, link.official))
}
