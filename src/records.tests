import system { FakeDisk }

with Fs, Disk, FileInfo, FileControl = FakeDisk.new()

table Length | size: Size {
  empty      | 0
  short      | 5
  one_block  | piece_size
  just_over  | piece_size + 1
  long       | 3 * piece_size
}

type Step = add | write(u8, Length) | remove(u8) | reopen

test "records read back as they were written, and no block is lost" (steps: List<Step>) {
  var records = open("r", :create), model = Map<Id, List<u8>>()
  for time, step in steps {
    ids = model.keys()
    match step {
      :add => model[records.add()] = []
      :write(pick, length) => if ids.size > 0 {
        id = ids[Int(pick) % ids.size]
        model[id] = List.filled_by(length.size, at => u8((at + time) % 251))
        records.write(id, model[id])
      }
      :remove(pick) => if ids.size > 0 {
        id = ids[Int(pick) % ids.size]
        records.remove(id)
        _ = model.swap_remove(id)
      }
      :reopen => {
        _ = records.commit()
        records = open("r", :change)
      }
    }

    records.check(model.keys())
    for id, content in model { expect records.read(id) == content }
  }
}

test "freed blocks are used before the file grows" {
  var records = open("r", :create)
  id = records.add()
  expect id == first_id
  records.write(id, List.filled(Length.long.size, u8(1)))
  count = records.blocks.count()
  records.remove(id)
  for _ in 0..3 { _ = records.add() }
  expect records.blocks.count() == count
}

test "a lost block, a shared one and a broken chain are reported" {
  var records = open("r", :create)
  id = records.add()
  expect records.check([]) fails Error.damaged("nothing leads to block 2")
  expect records.check([id, id]) fails Error.damaged("block 2 is used twice")
  records.write_piece(id, [], id)
  expect records.read(id) fails Error.damaged("the chain from block 2 never ends")
  records.write_piece(id, [], 9)
  expect records.read(id) fails Error.damaged("there's no block 9")
}

test "a record that shrinks frees the rest of its chain" {
  var records = open("r", :create)
  id = records.add()
  records.write(id, List.filled(Length.long.size, u8(1)))
  records.write(id, [2])
  expect records.read(id) == [2] and records.chain(free_list).size == 3
  expect records.check([id]) succeeds
}
