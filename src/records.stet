// Records of any size, each in a chain of blocks. A record's id is the number of its first block.
// A page takes more than one block if it has many entries or long names.
import ./blocks { BlockFile, Error }

pub type Id = blocks.Number

// A block holds the number of the next one, the size of its piece of the record, and that piece.
const next_at = 0
const size_at = 8
const piece_at = 10
const piece_size = blocks.content_size - piece_at
const end_of_chain: Id = 0

// This block holds no record. The rest of its chain is the blocks that are free.
const free_list: Id = 1

// The id that a new file gives to its first record.
pub const first_id: Id = 2

data Piece { content: List<u8>, next: Id }

pub type Records { blocks: BlockFile }

pub fn open(folder: Path, access: blocks.Access) -> Records {
  var records = Records { blocks: blocks.open(folder, access) }
  if access is :create { records.write_piece(records.blocks.grow(), [], end_of_chain) }
  records
}

pub fn Records.has_ledger(self) -> Bool { @blocks.has_ledger() }

pub fn Records.commit(take self) -> blocks.Committed { (take @blocks).commit() }

pub fn Records.read(self, id: Id) -> List<u8> {
  var content = List<u8>()
  @walk(id, (_, piece) => content.extend(piece))
  content
}

// Adds an empty record.
pub fn Records.add(edit self) -> Id {
  id = @allocate()
  @write_piece(id, [], end_of_chain)
  id
}

pub fn Records.write(edit self, id: Id, content: [u8]) {
  needed = max(content.size.ceil_div(piece_size), 1)
  var chain = @chain(id)
  while chain.size < needed { chain.push(@allocate()) }
  for spare in chain.split_off(needed) { @release(spare) }
  for at, number in chain {
    piece = content[at * piece_size..].first_items(piece_size)
    @write_piece(number, piece, chain.get(at + 1) else end_of_chain)
  }
}

pub fn Records.remove(edit self, id: Id) {
  for number in @chain(id) { @release(number) }
}

// Fails unless every block is either free or in exactly one of these records.
pub fn Records.check(self, ids: [Id]) {
  claim if succeeds { ids.all_distinct(id => id) }

  var used = Set<Id>()
  @mark_chain(free_list, edit used)
  for at, id in ids {
    invariant ids[..at].all_distinct(each => each) and every done in ids[..at] { used.has(done) }

    @mark_chain(id, edit used)
  }

  for number in 1..@blocks.count() {
    if not used.has(number) { fail Error.damaged("nothing leads to block {number}") }
  }
}

fn Records.mark_chain(self, id: Id, edit used: Set<Id>) {
  claim if succeeds {
    not (old used).has(id) and used.has(id) and used.has_all(old used)
  }

  chain = @chain(id)
  for at, number in chain {
    invariant used.has_all(old used) and (at == 0 or (not (old used).has(id) and used.has(id)))

    if not used.add(number) { fail Error.damaged("block {number} is used twice") }
  }
}

fn Records.allocate(edit self) -> Id {
  number = @read_piece(free_list).next
  if number == end_of_chain { return @blocks.grow() }
  @write_piece(free_list, [], @read_piece(number).next)
  number
}

fn Records.release(edit self, number: Id) {
  @write_piece(number, [], @read_piece(free_list).next)
  @write_piece(free_list, [], number)
}

fn Records.chain(self, id: Id) -> List<Id> {
  claim if succeeds { result.first() == id }

  var chain = List<Id>()
  @walk(id, (number, _) => chain.push(number))
  chain
}

fn Records.walk(self, id: Id, visit: fn(Id, [u8])) {
  var number = id
  for _ in 0..@blocks.count() {
    piece = @read_piece(number)
    visit(number, piece.content)
    if piece.next == end_of_chain { return }
    number = piece.next
  }

  fail Error.damaged("the chain from block {id} never ends")
}

fn Records.read_piece(self, number: Id) -> Piece {
  if not 0 < number < @blocks.count() { fail Error.damaged("there's no block {number}") }
  decode_piece(@blocks.read(number)) else fail Error.damaged("block {number} can't be read")
}

fn decode_piece(block: [u8]) -> Piece? {
  content = try block.slice(piece_at, piece_at + Int(try block.le16(size_at)))
  Piece { content: copy content, next: try Id.of(try block.le64(next_at)) }
}

fn Records.write_piece(edit self, number: Id, piece: [u8], next: Id) {
  @blocks.write(number, concat([u64(next).le_bytes(), u16(piece.size).le_bytes(), piece]))
}
