// The pages of the tree. Those at level 0 hold the names on file. Each entry of a higher page is
// the representative of a page one level down.
import bytes { Bytes }
import ./distance
import ./names { Name }
import ./records

pub data Address { id: records.Id, level: u8 }

// The radius is the greatest number of edits from the representative to a name beneath it.
pub data Branch { address: Address, radius: Size }

// `offset` is the number of edits from `name` to the representative of the page that it's in.
pub data Entry { name: Name, offset: Size, branch: Branch? = none }

pub data Page { entries: List<Entry> }
pub Page is Bytes { is_saved = true }

// The root has no representative of its own, so its offsets are measured from the empty name.
pub const root_representative: List<Char> = []

pub fn Entry.radius(self) -> Size { @branch?.radius else 0 }

// Makes a page of these entries, with their offsets measured from its representative.
pub fn Page.around(representative: [Char], entries: [Entry]) -> Page {
  claim result.entries.size == entries.size
  claim every at, entry in result.entries {
    entry.name == entries[at].name
      and entry.branch == entries[at].branch
      and entry.offset == distance.edits(representative, entry.name.letters)
  }

  Page {
    entries: entries.map(entry => Entry {
      ..entry,
      offset: distance.between(representative, entry.name.letters),
    }),
  }
}

// Every branch leads one level down, which rules out a loop and keeps all names at one depth.
pub fn Page.belongs_at(self, level: u8) -> Bool {
  @entries.all(entry => match entry.branch {
    some(branch) => Int(branch.address.level) + 1 == level
    none => level == 0
  })
}
