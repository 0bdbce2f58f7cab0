// An older version of a block has a good checksum of its own. So the file ends with a ledger, which
// lists every block's checksum, and the header has the ledger's.
part of blocks

// Without one, a block that's been replaced by an older version of itself isn't noticed.
pub fn BlockFile.has_ledger(self) -> Bool { @header.ledger_checksum is not none }

fn BlockFile.read_ledger(self) -> List<u32> {
  expected = @header.ledger_checksum else {
    if @file is some(file) and file.size() > @count() * block_size {
      fail Error.damaged("the header doesn't match the ledger")
    }

    return []
  }

  size = @count() * checksum_size
  var saved = List<u8>()
  for at in 0..size.ceil_div(content_size) { saved.append(@read(@count() + at)) }
  saved.truncate(size)
  if crc.crc32c(0, saved) != expected { fail Error.damaged("the header doesn't match the ledger") }
  saved.chunks(checksum_size).filter_map(piece => piece.le32(0))
}

// Enters the changed blocks, and any that it lacks. Returns the number of the block after it.
fn BlockFile.write_ledger(edit self) -> Number {
  claim @count() == old @count()
  claim every number in 0..old @count() { @changed.get(number) == (old @changed).get(number) }

  var saved = List.filled(checksum_size, u8(0))
  for number in 1..@count() {
    is_listed = number < @ledger.size and not @changed.has(number)
    saved.put_le32(if is_listed { @ledger[number] } else { checksum(number, @read(number)) })
  }

  @header.ledger_checksum = crc.crc32c(0, saved)
  saved.grow_to(saved.size.round_up(content_size), 0)
  var end = @count()
  for piece in saved.chunks(content_size) {
    @changed[end] = piece
    end += 1
  }

  end
}
