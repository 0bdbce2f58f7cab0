// Reads pages from the file as they're needed, and holds the changed ones until a commit.
import bytes { Bytes }
import ./blocks { Error }
import ./link_index
import ./links { End, Link }
import ./model { AllLinks, Pages }
import ./names { Name }
import ./page { Address, Page }
import ./records { Records }

// The most entries that a page holds. A split needs four, and its work grows with the cube.
pub type Capacity = Int where 3 <= it <= 256

pub data Summary {
  capacity: Capacity,
  root: Address,
  name_count: Size = 0,
  link_root: Address? = none,
}

Summary is Bytes { is_saved = true }

const summary_id = records.first_id

// `pages` and `links` can't affect a run, so a claim about a Pager holds for any that fit its file.
pub type Pager {
  pub summary: Summary,
  records: Records,
  changed: Map<Address, Frozen<Page>>,
  pub readonly pages: ProofOnly<Pages> = proof_only(Pages()),
  pub readonly links: ProofOnly<AllLinks> = proof_only(AllLinks()),
}
  claim every address, contents in @changed { @pages.at(address) == :holds(contents.value) }

// What the claims about the tree assume of the file, which is only tested: a page reads back as it
// was put, and a new page's address isn't in use.
pub spec fn file_is_faithful() -> Bool {
  (every Pager.read(pager, address) returned found {
    if pager.pages.at(address) is :holds(contents) { found.value == contents }
  }) and every Pager.allocate(pager, _) returned address { pager.pages.at(address) is :free }
}

// What the claims about links assume of their index, which is also only tested: it finds exactly
// the links that were made and haven't been dropped.
pub spec fn index_is_faithful() -> Bool {
  (every Pager.links_at(pager, end, sought) returned found {
    every link: Link {
      found.has(link)
        == (pager.links.has(link)
          and any name in sought { name.letters == link.name_at(end).letters })
    }
  })
    and every Pager.all_links(pager) returned found {
      every link: Link { found.has(link) == pager.links.has(link) }
    }
}

pub spec fn Pager.is_tree(self) -> Bool { @pages.is_tree(@summary.root, page.root_representative) }
pub spec fn Pager.on_file(self) -> [Name] { @pages.names_at(@summary.root) }

// Every distance is true, no two names have the same letters, and the count of them is right.
pub spec fn Pager.is_sound(self) -> Bool {
  @is_tree()
    and @on_file().all_distinct(name => name.letters)
    and @summary.name_count == @on_file().size
}

pub spec fn Pager.is_soundly_linked(self) -> Bool {
  @is_sound() and @links.are_flat() and @links.are_among(@on_file())
}

// Starts an empty register, which exists once it's committed.
pub fn create(folder: Path, capacity: Capacity) -> Pager {
  claim if succeeds { result.is_soundly_linked() and result.on_file().is_empty() }

  var store = records.open(folder, :create)
  _ = store.add()  // The summary comes first.
  root = Address { id: store.add(), level: 0 }
  var pager = Pager { summary: Summary { capacity, root }, records: store, changed: Map() }
  pager.put(root, Page { entries: [] })
  pager
}

pub fn open_to_read(folder: Path) -> Pager { load(records.open(folder, :read_only)) }
pub fn open_to_change(folder: Path) -> Pager { load(records.open(folder, :change)) }

fn load(take store: Records) -> Pager {
  summary = bytes.try_decode<Summary>(store.read(summary_id))
    else fail Error.damaged("the summary can't be read")

  Pager { summary, records: store, changed: Map() }
}

pub fn Pager.read(self, address: Address) -> Frozen<Page> {
  if @changed.get(address) is some(found) { return found }
  found = bytes.try_decode<Page>(@records.read(address.id))
    else fail Error.damaged("page {address.id} can't be read")

  if not found.belongs_at(address.level) {
    fail Error.damaged("page {address.id} is at the wrong level")
  }

  Frozen.of(found)
}

// Returns a page to change, without copying it. It has to be `put` back or removed.
pub fn Pager.take_out(edit self, address: Address) -> Page {
  claim @summary == old @summary
  claim if succeeds {
    identical(@pages, (old @pages).with_slot(address, :taken_out))
  }

  claim if succeeds and file_is_faithful() and (old @pages).at(address) is :holds(contents) {
    result == contents
  }

  found = @changed.swap_remove(address) else @read(address)
  @pages = proof_only(@pages.with_slot(address, :taken_out))
  found.into_owned()
}

pub fn Pager.put(edit self, address: Address, take contents: Page) {
  @pages = proof_only(@pages.with_slot(address, :holds(contents)))
  @changed[address] = Frozen.of(contents)
}

// Returns the address for a new page, which has to be `put` there.
pub fn Pager.allocate(edit self, level: u8) -> Address {
  claim @summary == old @summary and identical(@pages, old @pages)
  claim if succeeds { result.level == level }

  Address { id: @records.add(), level }
}

pub fn Pager.remove(edit self, address: Address) {
  claim @summary == old @summary and identical(@pages, (old @pages).with_slot(address, :free))

  _ = @changed.swap_remove(address)
  @pages = proof_only(@pages.with_slot(address, :free))
  @records.remove(address.id)
}

// The links that have the letters of one of the names at that end, in order.
pub fn Pager.links_at(self, end: End, sought: [Name]) -> List<Link> {
  link_index.look_up(@records, @summary.link_root, end, sought)
}

pub fn Pager.all_links(self) -> List<Link> {
  link_index.read_all(@records, @summary.link_root, @summary.capacity)
}

// The links share the names' file, so one commit saves both.
pub fn Pager.change_links(edit self, dropped: [Link], made: [Link]) {
  claim identical(@links, (old @links).changed(dropped, made))

  // It leaves alone all that a search goes by.
  claim identical(@pages, old @pages)
    and @summary == Summary { ..old @summary, link_root: @summary.link_root }

  @links = proof_only(@links.changed(dropped, made))
  @summary.link_root =
    link_index.change(edit @records, @summary.link_root, @summary.capacity, dropped, made)
}

// Fails unless these pages, and those of the links, are all that the file holds.
pub fn Pager.check_space(self, pages: [Address]) {
  claim if succeeds { model.has_no_repeats(pages) }

  ids = [summary_id]
    + pages.map(address => address.id)
    + link_index.page_ids(@records, @summary.link_root)
  @records.check(ids)
}

pub fn Pager.has_ledger(self) -> Bool { @records.has_ledger() }

pub fn Pager.commit(take self) -> blocks.Committed {
  var store = take @records
  (saved, summary) = (store.read(summary_id), bytes.encode(@summary))

  // An earlier build's summary has other bytes for the same values. Only a real change upgrades it.
  is_changed = not @changed.is_empty() or bytes.try_decode<Summary>(saved) != @summary
  if is_changed and summary != saved { store.write(summary_id, summary) }
  for address, contents in @changed { store.write(address.id, bytes.encode(contents.value)) }
  store.commit()
}
