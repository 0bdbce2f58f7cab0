// Keeps the links in a B+ tree, whose pages are records beside those of the names. Each link is
// entered under both of its ends, so a command only reads the links of the names that it's given.
import bytes { Bytes }
import ./blocks { Error }
import ./links { End, Link }
import ./names { Name }
import ./page { Address }
import ./pager { Capacity }
import ./records { Records }

// Above level 0, an entry repeats the first one of the page `below` it.
data Entry { end: End, link: Link, below: Address? = none }

// The entries are in order of their keys. No page is empty, so an index with no links has no root.
data LinkPage { entries: List<Entry> }
LinkPage is Bytes { is_saved = true }

// An end, and the letters of the name there.
type Heading = (Int, [Char])

fn Entry.heading(self) -> Heading { (Int(@end), @link.name_at(@end).letters[..]) }
fn Entry.key(self) -> (Heading, [Char]) { (@heading(), @link.variant.letters[..]) }

// The links that have the letters of one of the names at that end. They're in order of those
// letters, and then of their variants'.
pub fn look_up(store: Records, root: Address?, end: End, sought: [Name]) -> List<Link> {
  address = root else return []
  var found = List<Link>()
  collect(store, address, sought.map(name => (Int(end), name.letters[..])).sorted(), edit found)
  found
}

fn collect(store: Records, address: Address, wanted: [Heading], edit found: List<Link>) {
  entries = read_page(store, address)
  for at, entry in entries {
    var rest = wanted[wanted.partition_point(heading => heading < entry.heading())..]
    if entry.below is some(below) {
      // A village's variants may begin in this page and go on in the next.
      if entries.get(at + 1) is some(next) {
        rest = rest[..rest.partition_point(heading => heading <= next.heading())]
      }

      if not rest.is_empty() { collect(store, below, rest, edit found) }
    } else if rest.first() == entry.heading() {
      found.push(entry.link)
    }
  }
}

// Every link, in order of its official name's letters and then its variant's. Fails unless
// `look_up` would find each of them by both ends.
pub fn read_all(store: Records, root: Address?, capacity: Capacity) -> List<Link> {
  address = root else return []
  var entries = List<Entry>()
  check_page(store, address, capacity, edit entries)
  if any at in 1..entries.size { entries[at - 1].key() >= entries[at].key() } {
    fail Error.damaged("the links are repeated or out of order")
  }

  by_official = entries.split_off(entries.count(entry => entry.end is :variant))
  by_variant = Set.of(entries.map(entry => entry.link))
  if by_official.size != by_variant.size
      or by_official.any(entry => not by_variant.has(entry.link)) {
    fail Error.damaged("a link isn't entered under both of its names")
  }

  by_official.map(entry => entry.link)
}

fn check_page(store: Records, address: Address, capacity: Capacity, edit found: List<Entry>) {
  entries = read_page(store, address)
  if not 1 <= entries.size <= capacity { fail damaged(address, "has {entries.size} entries") }
  for entry in take entries {
    if entry.below is some(below) {
      first = found.size
      check_page(store, below, capacity, edit found)
      if found[first].key() != entry.key() { fail damaged(below, "begins with the wrong entry") }
    } else {
      found.push(entry)
    }
  }
}

pub fn page_ids(store: Records, root: Address?) -> List<records.Id> {
  address = root else return []
  if address.level == 0 { return [address.id] }
  [address.id] + read_page(store, address).flat_map(entry => page_ids(store, entry.below))
}

// Returns the new root. However many links change, each page is only rewritten once.
pub fn change(
  edit store: Records,
  root: Address?,
  capacity: Capacity,
  dropped: [Link],
  made: [Link],
) -> Address? {
  if dropped.is_empty() and made.is_empty() { return root }
  var entries = entries_for(made)
  if root is some(address) {
    entries = change_page(edit store, address, capacity, entries_for(dropped), entries)
  }

  // A root with one branch gives way to the page beneath it.
  while entries is [Entry { below: some(only), .. }] { entries = take_out(edit store, only) }
  loop {
    entries = put_in_pages(edit store, entries, capacity)
    if entries.size <= 1 { return entries.first()?.below }
  }
}

fn entries_for(batch: [Link]) -> List<Entry> {
  var entries = batch.flat_map(link => End.all.map(end => Entry { end, link }))
  entries.sort_by(entry => entry.key())
  entries
}

// Frees the page, and returns its entries after the change. There may be any number of them.
fn change_page(
  edit store: Records,
  address: Address,
  capacity: Capacity,
  dropped: [Entry],
  made: [Entry],
) -> List<Entry> {
  entries = take_out(edit store, address)
  if address.level == 0 {
    return (entries.filter(entry => not dropped.has(entry)) + made).sorted_by(entry => entry.key())
  }

  var changed = List<Entry>()
  for at, entry in entries {
    (going, coming) = (share_of(dropped, entries, at), share_of(made, entries, at))
    if going.is_empty() and coming.is_empty() {
      changed.push(entry)
    } else {
      below = entry.below else panic("each page's level is checked as it's read")
      lower = change_page(edit store, below, capacity, going, coming)
      changed.append(put_in_pages(edit store, lower, capacity))
    }
  }

  changed
}

// The part of a sorted batch that belongs beneath one of a page's branches.
fn share_of(batch: [Entry], branches: [Entry], at: Size) -> [Entry] {
  batch[start_of_share(batch, branches, at)..start_of_share(batch, branches, at + 1)]
}

fn start_of_share(batch: [Entry], branches: [Entry], at: Size) -> Size {
  if at == 0 { return 0 }
  branch = branches.get(at) else return batch.size
  batch.partition_point(entry => entry.key() < branch.key())
}

// Spreads the entries evenly over as few new pages as will hold them, and returns a branch to each.
fn put_in_pages(edit store: Records, entries: [Entry], capacity: Capacity) -> List<Entry> {
  count = entries.size.ceil_div(capacity)
  List.filled_by(count, at => {
    share = entries[entries.size * at / count..entries.size * (at + 1) / count]
    address = Address { id: store.add(), level: u8(share[0].level()) }
    store.write(address.id, bytes.encode(LinkPage { entries: copy share }))
    Entry { ..share[0], below: address }
  })
}

fn Entry.level(self) -> Int {
  if @below is some(below) { Int(below.level) + 1 } else { 0 }
}

fn take_out(edit store: Records, address: Address) -> List<Entry> {
  entries = read_page(store, address)
  store.remove(address.id)
  entries
}

fn read_page(store: Records, address: Address) -> List<Entry> {
  found =
    bytes.try_decode<LinkPage>(store.read(address.id)) else fail damaged(address, "can't be read")

  if found.entries.any(entry => entry.level() != address.level) {
    fail damaged(address, "is at the wrong level")
  }

  found.entries
}

fn damaged(address: Address, fault: Str) -> Error { :damaged("link page {address.id} {fault}") }
