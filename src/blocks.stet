// A file of numbered blocks with checksums, any number of which can be changed all at once or not
// at all. The journal makes a change whole, the ledger notices an older version of a block, and
// turns keep the commands that use the file out of each other's way.
part blocks/journal, blocks/ledger, blocks/turns

import bytes { Bytes }
import crc
import io
import tasks

const block_size = 1024
const checksum_size = 4
pub const content_size = block_size - checksum_size

// The files in a register's folder.
const pages_file = "pages"
const journal_file = "journal"

// This keeps a block's offset within what a file can have.
pub type Number = Size where it < 1 << 48
const header_block: Number = 0

pub type Error = no_register | already_exists | damaged(Text)
pub type Access = read_only | change | create

// The count of commits wraps around to 0. A file from before there were ledgers has none until a
// block is changed.
data Header { block_count: Number, commits: u32, ledger_checksum: u32? = none }
Header is Bytes { is_saved = true }

pub type BlockFile {
  folder: Path,
  file: io.File?,  // There's none before the first commit.
  as_opened: io.Stat?,
  lock: io.Lock,
  header: Header,                  // The one that the next commit will write.
  ledger: List<u32> = [],          // By block number. The header's place is unused.
  unfinished: u32 = 0,             // How many commits the journal held.
  headers: List<Header>? = none,   // Those that the file may have, if they're known.
  changed: Map<Number, List<u8>>,  // Contents that the file may not have yet.
}

// Waits for its turn. Readers share a turn, and it lasts until the result is dropped.
pub fn open(folder: Path, access: Access) -> BlockFile {
  // Only readers share a turn, and nobody reads the files before theirs, or keeps one from before.
  claim before io.lock(_, _, is_shared) { is_shared == (access is :read_only) }
  claim before io.File.read_exact { io.lock returned _ }
  claim if succeeds {
    after io.lock returned _ { open_file called }
  }

  claim before read_journal { io.lock returned _ }

  // It changes no file.
  claim never uses files except [
    files.read,
    io.make_folders,
    io.open_to_write,
    io.lock,
    io.File.lock,
  ]

  if access is :create { io.make_folders(folder) }
  lock = take_turn(folder, access)
  file = open_file(folder, access)
  var blocks = BlockFile {
    folder,
    as_opened: file.map(opened => opened.stat()),
    file,
    lock,
    header: Header { block_count: 1, commits: 0 },
    changed: Map(),
  }

  journal = read_journal(folder)
  is_new = journal is none and blocks.file is none
  if access is :create {
    if not is_new { fail Error.already_exists }
  } else if is_new {
    fail Error.no_register
  } else if blocks.file is none {
    fail Error.damaged("there's a journal, but no pages")
  } else {
    blocks.load(journal)
  }

  blocks
}

fn open_file(folder: Path, access: Access) -> io.File? {
  path: Path = "{folder}/{pages_file}"
  some(
    if access is :read_only { io.open(path) } else { io.open_to_write(path, create: false) }
  ) catch io.Error { reason: :missing, .. } {
    none
  }
}

// Picks up from the last commit, which is in the journal if one was found, and otherwise the file.
fn BlockFile.load(edit self, take found: Journal?) {
  if take found is some(journal) {
    @adopt(journal)
    @header = @latest_header()
  } else {
    @header = @header_in_file()
    @headers = [@header]
  }

  @header.commits +%= 1
  @ledger = @read_ledger()
}

// These differ until a journal's header has been copied into the file.
fn BlockFile.latest_header(self) -> Header { decode_header(@read(header_block)) }
fn BlockFile.header_in_file(self) -> Header { decode_header(@read_from_file(header_block)) }

fn decode_header(content: [u8]) -> Header {
  var at = 0
  bytes.try_decode_at<Header>(content, edit at) else fail Error.damaged("the header can't be read")
}

// The number of blocks, including the header but not the ledger.
pub fn BlockFile.count(self) -> Number { @header.block_count }

pub fn BlockFile.read(self, number: Number) -> List<u8> {
  if @changed.get(number) is some(content) { return content }
  @read_from_file(number)
}

fn BlockFile.read_from_file(self, number: Number) -> List<u8> {
  file = @file else panic("a new file's blocks are all changed ones")
  block = file.read_exact(number * block_size, block_size)
    else fail Error.damaged("the file ends before block {number}")

  content = unseal(number, block) else fail Error.damaged("the checksum of block {number} is wrong")
  if number != header_block and @ledger.get(number) is some(listed) and block.le32(0) != listed {
    fail Error.damaged("block {number} is from another version of the register")
  }

  content
}

// Pads the content with zeros. Nothing is saved before `commit`.
pub fn BlockFile.write(edit self, number: Number, take content: List<u8>) {
  require number < @count(), content.size <= content_size

  claim @count() == old @count()
  claim @changed.get(number) is some(written) and content.is_prefix_of(written)
  claim every other: Number {
    other == number or @changed.get(other) == (old @changed).get(other)
  }

  content.grow_to(content_size, 0)
  @changed[number] = content
}

// Adds a block of zeros to the end.
pub fn BlockFile.grow(edit self) -> Number {
  number = @header.block_count
  @header.block_count += 1
  @write(number, [])
  number
}

// The change is durable in both cases.
pub type Committed = in_place | only_in_journal(io.Error)

pub fn BlockFile.commit(take self) -> Committed {
  // The file is only touched once the journal is safe, and the journal stays until the file is.
  claim before io.File.write_at { io.save returned _ }
  claim before io.File.resize { io.save returned _ and io.File.write_at never called }
  claim before io.remove { io.File.sync returned _ }
  claim before io.File.write_at { io.File.sync never called }

  // The folder still has the file that was opened, with the same size and time.
  claim before apply { last io.stat returned found and found == @as_opened }

  // The journal has every block that was changed, as it was last written.
  claim never uses files except [files.read, apply, BlockFile.save_new_file]
  claim before apply(_, _, _, journal) {
    every number in 1..@count() { journal.blocks.get(number) == @changed.get(number) }
  }

  claim if succeeds and not @changed.is_empty() { apply returned _ or io.save_new returned _ }
  claim if @changed.is_empty() { apply never called and io.save_new never called }

  if @changed.is_empty() { return :in_place }
  end = @write_ledger()
  @write(header_block, bytes.encode(@header))
  file = @file else {
    @save_new_file()
    return :in_place
  }

  // A restore from a backup doesn't wait for its turn, and this change isn't one to those pages.
  if io.stat("{@folder}/{pages_file}") != @as_opened { fail file.error(:changed) }

  apply(@folder, file, end, Journal {
    commits: @header.commits,
    unfinished: @unfinished,
    blocks: replace(edit @changed, Map()),
    headers: @headers.map(earlier => earlier + [@header]),
  })
}

// The first commit saves the whole file at once, so a file that's empty has been damaged.
fn BlockFile.save_new_file(self) {
  var whole = List<u8>()
  for number in 0..@changed.size { whole.append(seal(number, @changed[number])) }
  io.save_new("{@folder}/{pages_file}", whole)
}

// The checksum covers the number too, so a block that's in the wrong place is noticed.
fn checksum(number: Number, content: [u8]) -> u32 {
  crc.crc32c(crc.crc32c(0, u64(number).le_bytes()), content)
}

fn seal(number: Number, content: [u8]) -> List<u8> {
  claim unseal(number, result) == content

  concat([checksum(number, content).le_bytes(), content])
}

fn unseal(number: Number, sealed: [u8]) -> [u8]? {
  recorded = try sealed.le32(0)
  content = sealed[checksum_size..]
  if recorded == checksum(number, content) { content } else { none }
}
