// A commit saves every changed block in the journal, copies them into the file, and removes the
// journal. Saving the journal is the moment at which the change happens. If a run finds a journal,
// it treats those blocks as changed, so a reader sees them and the next commit copies them again.
part of blocks

// A journal also has the blocks of the `unfinished` commits just before its own.
// `headers` ties it to its file, in case one of them is restored without the other. They're the
// file's header from before those commits and after each. Earlier builds only saved the counts.
data Journal {
  commits: u32,
  unfinished: u32 = 0,
  blocks: Map<Number, List<u8>>,
  headers: List<Header>? = none,
}

Journal is Bytes { is_saved = true }

fn read_journal(folder: Path) -> Journal? {
  saved = io.read("{folder}/{journal_file}") catch io.Error { reason: :missing, .. } { return none }
  content = unseal(header_block, saved) else fail Error.damaged("the journal's checksum is wrong")
  bytes.try_decode<Journal>(content) else fail Error.damaged("the journal can't be read")
}

// Checks that the journal is this file's, and takes over its blocks as changed ones.
fn BlockFile.adopt(edit self, take journal: Journal) {
  // A power cut may have torn the file's own header.
  own = some(@header_in_file()) catch Error(_) { none }
  if own is some(header) and not journal.belongs_with(header) {
    fail Error.damaged("the journal belongs to another copy of the pages")
  }

  @unfinished = journal.commits_held()
  @headers = journal.headers
  @changed = journal.blocks
}

fn Journal.commits_held(self) -> u32 { @unfinished +% 1 }

fn Journal.belongs_with(self, header: Header) -> Bool {
  if @headers is some(headers) { return headers.has(header) }

  // An earlier build's journal only has counts to go by. The file may be behind it by no more
  // commits than it holds. If the file is ahead, this wraps around to far too large a number.
  commits_behind = @commits -% header.commits
  commits_behind <= @commits_held()
}

spec fn is_copy_of(number: Int, content: [u8], offset: Int, sealed: [u8]) -> Bool {
  offset == number * block_size
    and sealed.size >= checksum_size
    and sealed[checksum_size..] == content
}

spec fn was_written(number: Int, content: [u8]) -> Bool {
  any io.File.write_at(_, offset, sealed) returned _ { is_copy_of(number, content, offset, sealed) }
}

fn apply(folder: Path, file: io.File, count: Number, journal: Journal) -> Committed {
  // What's saved is this journal, and what's written is its blocks, each in its own place.
  claim before io.save(_, saved, is_durable) {
    is_durable and saved.size >= checksum_size and bytes.spells(saved[checksum_size..], journal)
  }

  claim before io.File.write_at(_, offset, sealed) {
    any number, content in journal.blocks { is_copy_of(number, content, offset, sealed) }
  }

  // Nothing is cut off that the journal can't put back, and it stays until all of it is written.
  claim before io.File.resize(_, size) {
    every number in size / block_size..count { journal.blocks.has(number) }
  }

  claim before io.remove {
    every number, content in journal.blocks { was_written(number, content) }
  }

  claim if succeeds { io.save returned _ }

  journal_path: Path = "{folder}/{journal_file}"
  io.save(journal_path, seal(header_block, bytes.encode(journal)))

  {
    // Space that the file gained before a failed sync stays lost, even if it's written again, until
    // it's cut off.
    if journal.unfinished > 0 { file.resize(journal.tail_start(count) * block_size) }
    for number, content in journal.blocks {
      file.write_at(number * block_size, seal(number, content))
    }

    file.sync()

    // If a power cut brings the journal back, it only repeats what the file has.
    io.remove(journal_path, durable: false)
  } catch e {
    return :only_in_journal(e)
  }

  :in_place
}

// The journal has every block from this one to the end of a file of `count` blocks.
fn Journal.tail_start(self, count: Number) -> Number {
  claim every number in result..count { @blocks.has(number) }

  var start = count
  while start > 1 and @blocks.has(start - 1) { start -= 1 }
  start
}
