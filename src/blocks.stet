// A file of numbered blocks, any number of which can be changed all at once or not at all.
//
// A commit saves every changed block in the journal, copies them into the file, and removes the
// journal. Saving the journal is the moment at which the change happens. If a run finds a journal,
// it treats those blocks as changed, so a reader sees them and the next commit copies them again.
// The first commit saves the whole file at once, so a file that's empty has been damaged.
//
// An older version of a block has a good checksum of its own. So the file ends with a ledger, which
// lists every block's checksum, and the header has the ledger's.
import bytes { Bytes }
import crc
import io
import tasks

const block_size = 1024
const checksum_size = 4
pub const content_size = block_size - checksum_size

// The files in a register's folder.
const pages_file = "pages"
const journal_file = "journal"

// This keeps a block's offset within what a file can have.
pub type Number = Size where it < 1 << 48
const header_block: Number = 0

pub type Error = no_register | already_exists | damaged(Text)
pub type Access = read_only | change | create

// A file from before there were ledgers has none until a block is changed.
data Header { block_count: Number, commits: u32, ledger_checksum: u32? = none }
Header is Bytes { is_saved = true }

// A journal also has the blocks of the `unfinished` commits just before its own.
// `headers` ties it to its file, in case one of them is restored without the other. They're the
// file's header from before those commits and after each. Earlier builds only saved the counts.
data Journal {
  commits: u32,
  unfinished: u32 = 0,
  blocks: Map<Number, List<u8>>,
  headers: List<Header>? = none,
}

Journal is Bytes { is_saved = true }

fn Journal.belongs_with(self, header: Header) -> Bool {
  headers = @headers else return @commits -% header.commits <= @unfinished +% 1
  headers.has(header)
}

pub type BlockFile {
  folder: Path,
  file: io.File?,  // There's none before the first commit.
  as_opened: io.Stat?,
  lock: io.Lock,
  header: Header,
  ledger: List<u32> = [],          // By block number. The header's place is unused.
  unfinished: u32 = 0,             // How many commits the journal held.
  headers: List<Header>? = none,   // Those that the file may have, if they're known.
  changed: Map<Number, List<u8>>,  // Contents that the file may not have yet.
}

// Waits for its turn. Readers share a turn, and it lasts until the result is dropped.
pub fn open(folder: Path, access: Access) -> BlockFile {
  // Only readers share a turn, and nobody reads the files before theirs, or keeps one from before.
  claim before io.lock(_, _, is_shared) { is_shared == (access is :read_only) }
  claim before io.File.read_exact { io.lock returned _ }
  claim if succeeds {
    after io.lock returned _ { open_file called }
  }

  claim before read_journal { io.lock returned _ }

  // It changes no file.
  claim never uses files except [
    files.read,
    io.make_folders,
    io.open_to_write,
    io.lock,
    io.File.lock,
  ]

  if access is :create { io.make_folders(folder) }
  lock = tasks.cancel_when(() => wait_for_turn(folder, access), mention_long_wait)
  file = open_file(folder, access)
  var blocks = BlockFile {
    folder,
    as_opened: file.map(opened => opened.stat()),
    file,
    lock,
    header: Header { block_count: 1, commits: 0 },
    changed: Map(),
  }

  journal = read_journal(folder)
  is_new = journal is none and blocks.file is none
  if access is :create {
    if not is_new { fail Error.already_exists }
  } else if is_new {
    fail Error.no_register
  } else if blocks.file is none {
    fail Error.damaged("there's a journal, but no pages")
  } else {
    blocks.load(journal)
  }

  blocks
}

// This is 31 years. With `forever` itself, each lock would print a message of its own.
const almost_forever = forever - 1s

// The folder's lock alone would let overlapping readers keep a writer out forever. So everyone also
// locks the pages while they wait for it, and a writer who's waiting holds back later readers.
fn wait_for_turn(folder: Path, access: Access) -> io.Lock {
  is_shared = access is :read_only
  waiting = open_file(folder, access)
  if waiting is some(file) { file.lock(almost_forever, is_shared) }
  io.lock("{folder}/", almost_forever, is_shared) catch io.Error { reason: :missing, .. } {
    fail Error.no_register
  }
}

// Runs until it's canceled, since returning would cancel the wait.
fn mention_long_wait() {
  if tasks.sleep(10s) is not :woke { return }
  Log.line("spellings: waiting for another command to finish")
  _ = tasks.sleep(forever)
}

fn open_file(folder: Path, access: Access) -> io.File? {
  path: Path = "{folder}/{pages_file}"
  some(
    if access is :read_only { io.open(path) } else { io.open_to_write(path, create: false) }
  ) catch io.Error { reason: :missing, .. } {
    none
  }
}

fn read_journal(folder: Path) -> Journal? {
  saved = io.read("{folder}/{journal_file}") catch io.Error { reason: :missing, .. } { return none }
  content = unseal(header_block, saved) else fail Error.damaged("the journal's checksum is wrong")
  bytes.try_decode<Journal>(content) else fail Error.damaged("the journal can't be read")
}

// Sets the header to the one that the next commit will write.
fn BlockFile.load(edit self, take found: Journal?) {
  if take found is some(journal) {
    // A power cut may have torn the file's own header.
    own = some(@read_header()) catch Error(_) { none }
    if own is some(header) and not journal.belongs_with(header) {
      fail Error.damaged("the journal belongs to another copy of the pages")
    }

    @unfinished = journal.unfinished +% 1
    @headers = journal.headers
    @changed = journal.blocks
  } else {
    @headers = [@read_header()]
  }

  @header = @read_header()
  @header.commits +%= 1
  @ledger = @read_ledger()
}

fn BlockFile.read_ledger(self) -> List<u32> {
  expected = @header.ledger_checksum else {
    if @file is some(file) and file.size() > @count() * block_size {
      fail Error.damaged("the header doesn't match the ledger")
    }

    return []
  }

  size = @count() * checksum_size
  var saved = List<u8>()
  for at in 0..size.ceil_div(content_size) { saved.append(@read(@count() + at)) }
  saved.truncate(size)
  if crc.crc32c(0, saved) != expected { fail Error.damaged("the header doesn't match the ledger") }
  saved.chunks(checksum_size).filter_map(piece => piece.le32(0))
}

// Enters the changed blocks, and any that it lacks. Returns the number of the block after it.
fn BlockFile.write_ledger(edit self) -> Number {
  claim @count() == old @count()
  claim every number in 0..old @count() { @changed.get(number) == (old @changed).get(number) }

  var saved = List.filled(checksum_size, u8(0))
  for number in 1..@count() {
    is_listed = number < @ledger.size and not @changed.has(number)
    saved.put_le32(if is_listed { @ledger[number] } else { checksum(number, @read(number)) })
  }

  @header.ledger_checksum = crc.crc32c(0, saved)
  saved.grow_to(saved.size.round_up(content_size), 0)
  var end = @count()
  for piece in saved.chunks(content_size) {
    @changed[end] = piece
    end += 1
  }

  end
}

// Without one, a block that's been replaced by an older version of itself isn't noticed.
pub fn BlockFile.has_ledger(self) -> Bool { @header.ledger_checksum is not none }

fn BlockFile.read_header(self) -> Header {
  var at = 0
  bytes.try_decode_at<Header>(@read(header_block), edit at)
    else fail Error.damaged("the header can't be read")
}

// The number of blocks, including the header but not the ledger.
pub fn BlockFile.count(self) -> Number { @header.block_count }

pub fn BlockFile.read(self, number: Number) -> List<u8> {
  if @changed.get(number) is some(content) { return content }
  file = @file else panic("a new file's blocks are all changed ones")
  block = file.read_exact(number * block_size, block_size)
    else fail Error.damaged("the file ends before block {number}")

  content = unseal(number, block) else fail Error.damaged("the checksum of block {number} is wrong")
  if number != header_block and @ledger.get(number) is some(listed) and block.le32(0) != listed {
    fail Error.damaged("block {number} is from another version of the register")
  }

  content
}

// Pads the content with zeros. Nothing is saved before `commit`.
pub fn BlockFile.write(edit self, number: Number, take content: List<u8>) {
  require number < @count(), content.size <= content_size

  claim @count() == old @count()
  claim @changed.get(number) is some(written) and content.is_prefix_of(written)
  claim every other: Number {
    other == number or @changed.get(other) == (old @changed).get(other)
  }

  content.grow_to(content_size, 0)
  @changed[number] = content
}

// Adds a block of zeros to the end.
pub fn BlockFile.grow(edit self) -> Number {
  number = @header.block_count
  @header.block_count += 1
  @write(number, [])
  number
}

// The change is durable in both cases.
pub type Committed = in_place | only_in_journal(io.Error)

pub fn BlockFile.commit(take self) -> Committed {
  // The file is only touched once the journal is safe, and the journal stays until the file is.
  claim before io.File.write_at { io.save returned _ }
  claim before io.File.resize { io.save returned _ and io.File.write_at never called }
  claim before io.remove { io.File.sync returned _ }
  claim before io.File.write_at { io.File.sync never called }

  // The folder still has the file that was opened, with the same size and time.
  claim before apply { last io.stat returned found and found == @as_opened }

  // The journal has every block that was changed, as it was last written.
  claim never uses files except [files.read, apply, BlockFile.save_new_file]
  claim before apply(_, _, _, journal) {
    every number in 1..@count() { journal.blocks.get(number) == @changed.get(number) }
  }

  claim if succeeds and not @changed.is_empty() { apply returned _ or io.save_new returned _ }
  claim if @changed.is_empty() { apply never called and io.save_new never called }

  if @changed.is_empty() { return :in_place }
  end = @write_ledger()
  @write(header_block, bytes.encode(@header))
  file = @file else {
    @save_new_file()
    return :in_place
  }

  // A restore from a backup doesn't wait for its turn, and this change isn't one to those pages.
  if io.stat("{@folder}/{pages_file}") != @as_opened { fail file.error(:changed) }

  apply(@folder, file, end, Journal {
    commits: @header.commits,
    unfinished: @unfinished,
    blocks: replace(edit @changed, Map()),
    headers: @headers.map(earlier => earlier + [@header]),
  })
}

fn BlockFile.save_new_file(self) {
  var whole = List<u8>()
  for number in 0..@changed.size { whole.append(seal(number, @changed[number])) }
  io.save_new("{@folder}/{pages_file}", whole)
}

spec fn is_copy_of(number: Int, content: [u8], offset: Int, sealed: [u8]) -> Bool {
  offset == number * block_size
    and sealed.size >= checksum_size
    and sealed[checksum_size..] == content
}

spec fn was_written(number: Int, content: [u8]) -> Bool {
  any io.File.write_at(_, offset, sealed) returned _ { is_copy_of(number, content, offset, sealed) }
}

fn apply(folder: Path, file: io.File, count: Number, journal: Journal) -> Committed {
  // What's saved is this journal, and what's written is its blocks, each in its own place.
  claim before io.save(_, saved, is_durable) {
    is_durable and saved.size >= checksum_size and bytes.spells(saved[checksum_size..], journal)
  }

  claim before io.File.write_at(_, offset, sealed) {
    any number, content in journal.blocks { is_copy_of(number, content, offset, sealed) }
  }

  // Nothing is cut off that the journal can't put back, and it stays until all of it is written.
  claim before io.File.resize(_, size) {
    every number in size / block_size..count { journal.blocks.has(number) }
  }

  claim before io.remove {
    every number, content in journal.blocks { was_written(number, content) }
  }

  claim if succeeds { io.save returned _ }

  journal_path: Path = "{folder}/{journal_file}"
  io.save(journal_path, seal(header_block, bytes.encode(journal)))

  {
    // Space that the file gained before a failed sync stays lost, even if it's written again, until
    // it's cut off.
    if journal.unfinished > 0 { file.resize(journal.tail_start(count) * block_size) }
    for number, content in journal.blocks {
      file.write_at(number * block_size, seal(number, content))
    }

    file.sync()

    // If a power cut brings the journal back, it only repeats what the file has.
    io.remove(journal_path, durable: false)
  } catch e {
    return :only_in_journal(e)
  }

  :in_place
}

// The journal has every block from this one to the end of a file of `count` blocks.
fn Journal.tail_start(self, count: Number) -> Number {
  claim every number in result..count { @blocks.has(number) }

  var start = count
  while start > 1 and @blocks.has(start - 1) { start -= 1 }
  start
}

// The checksum covers the number too, so a block that's in the wrong place is noticed.
fn checksum(number: Number, content: [u8]) -> u32 {
  crc.crc32c(crc.crc32c(0, u64(number).le_bytes()), content)
}

fn seal(number: Number, content: [u8]) -> List<u8> {
  claim unseal(number, result) == content

  concat([checksum(number, content).le_bytes(), content])
}

fn unseal(number: Number, sealed: [u8]) -> [u8]? {
  recorded = try sealed.le32(0)
  content = sealed[checksum_size..]
  if recorded == checksum(number, content) { content } else { none }
}
