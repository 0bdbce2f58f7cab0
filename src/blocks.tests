import system { FakeDisk, FakeLog }
import tasks

with Fs, Disk, FileInfo, FileControl = FakeDisk.new()

// Gives each block after the header this first byte, and makes `count` of them.
fn fill(access: Access, count: Int, mark: u8) -> Committed {
  var blocks = open("r", access)
  while blocks.count() <= count { _ = blocks.grow() }
  for number in 1..=count { blocks.write(number, [mark]) }
  blocks.commit()
}

fn marks() -> List<u8> {
  blocks = open("r", :read_only)
  var found = List<u8>()
  for number in 1..blocks.count() { found.push(blocks.read(number)[0]) }
  found
}

// Leaves a change in the journal, by giving the disk no room for the file to grow.
fn fill_journal_only(count: Int, mark: u8) {
  Fs.free_bytes = (count + 3) * block_size
  expect fill(:change, count, mark) is :only_in_journal(_)
  Fs.free_bytes = 1 << 30
}

// The same, by failing the sync after those of the journal and its folder.
fn fill_unsynced(count: Int, mark: u8) {
  Disk.syncs_before_failure = 2
  expect fill(:change, count, mark) is :only_in_journal(_)
  Disk.syncs_before_failure = none
}

test "only what's committed is kept" {
  expect fill(:create, 2, 7) is :in_place
  var blocks = open("r", :change)
  blocks.write(1, [8])
  expect blocks.read(1)[0] == 8
  _ = take blocks
  expect marks() == [7, 7] and not Fs.files.has("r/journal")
}

test "a register is only made on request, and only once" {
  expect open("r", :read_only) fails Error.no_register
  expect open("r", :change) fails Error.no_register
  _ = fill(:create, 1, 7)
  expect open("r", :create) fails Error.already_exists
}

test "a power cut leaves all of a commit or none" {
  _ = fill(:create, 2, 7)
  Disk.power_loss_after = each(0..14)
  is_reported = {
    _ = fill(:change, 3, 8)
    true
  } catch _ {
    false
  }

  Disk.restart(each(0..10))
  expect marks() == [8, 8, 8] or (marks() == [7, 7] and not is_reported)
}

test "a change that only reached the journal is read, and the next commit finishes it" {
  _ = fill(:create, 1, 7)
  fill_journal_only(6, 8)
  expect marks() == [8, 8, 8, 8, 8, 8]
  expect fill(:change, 1, 9) is :in_place
  expect marks() == [9, 8, 8, 8, 8, 8] and not Fs.files.has("r/journal")
}

test "a changed, misplaced or missing block is reported" {
  _ = fill(:create, 2, 7)
  whole = copy Fs.files["r/pages"]
  at = each(0, 1023, 1024, 1030, 3071)
  Fs.files["r/pages"][at] ^= 1
  expect marks() fails Error.damaged(_)
  Fs.files["r/pages"] = whole[..2048] + whole[1024..2048] + whole[3072..]
  expect marks() fails Error.damaged("the checksum of block 2 is wrong")
  Fs.files["r/pages"] = copy whole[..each(1024, 3000, 4095)]
  expect marks() fails Error.damaged("the file ends before block 3")  // The ledger is read first.
}

test "a journal that's damaged, or is beside an older copy of the pages, is reported" {
  _ = fill(:create, 1, 6)
  backup = copy Fs.files["r/pages"]
  _ = fill(:change, 1, 7)
  fill_journal_only(6, 8)
  Fs.files["r/pages"] = backup
  expect marks() fails Error.damaged("the journal belongs to another copy of the pages")
  Fs.files["r/journal"][100] ^= 1
  expect marks() fails Error.damaged("the journal's checksum is wrong")
}

test "an old journal beside newer pages is reported" {
  _ = fill(:create, 1, 6)
  fill_journal_only(6, 7)
  stale = copy Fs.files["r/journal"]

  // The first of these also finishes the journal's own change.
  for _ in 0..each(1, 2, 3) { _ = fill(:change, 1, 8) }
  Fs.files["r/journal"] = stale
  expect marks() fails Error.damaged("the journal belongs to another copy of the pages")
}

test "changes can pile up in the journal, however many of them reached the file's header" {
  _ = fill(:create, 1, 6)
  var versions: List<List<u8>> = [Fs.files["r/pages"]]
  for count in [6, 12, 24] {
    fill_unsynced(count, u8(count))
    versions.push(Fs.files["r/pages"])
  }

  Fs.files["r/pages"] = versions[each(0..4)]
  expect marks() == List.filled(24, u8(24))
  expect fill(:change, 1, 5) is :in_place
  expect marks() == [u8(5)] + List.filled(23, u8(24))
}

type Mark = u8 where it < 3
type Marks = List<Mark> where it.size <= 3

// Two registers share a past, and then go their own ways. Ours has changes left in its journal.
test "a journal is only applied to pages that it was saved over or copied into" (
  common: Marks,
  ours: Marks,
  unfinished: Marks,
  theirs: Marks,
) {
  _ = fill(:create, 2, 9)
  var versions: List<List<u8>> = [Fs.files["r/pages"]]
  for mark in common { _ = fill(:change, 2, mark) }
  fork = copy Fs.files["r/pages"]
  for history in [theirs, ours] {
    Fs.files["r/pages"] = fork
    for mark in history {
      _ = fill(:change, 2, mark)
      versions.push(Fs.files["r/pages"])
    }
  }

  var own: List<List<u8>> = [Fs.files["r/pages"]]
  for mark in unfinished + [Mark(0)] {
    fill_unsynced(2, mark)
    own.push(Fs.files["r/pages"])
  }

  for pages in versions + own {
    Fs.files["r/pages"] = pages
    if own.has(pages) {
      expect marks() == [0, 0]
    } else {
      expect marks() fails Error.damaged("the journal belongs to another copy of the pages")
    }
  }
}

test "a journal that has lost its pages is reported" {
  _ = fill(:create, 1, 6)
  fill_journal_only(6, 7)
  io.remove("r/pages")
  expect marks() fails Error.damaged("there's a journal, but no pages")
  expect open("r", :create) fails Error.already_exists
}

test "blocks that were added before a failed sync survive a power cut after the next commit" {
  _ = fill(:create, 1, 6)
  fill_unsynced(12, 7)
  expect fill(:change, 1, 7) is :in_place
  io.sync("r")  // The journal is gone for good.
  Disk.restart(each(0..10))
  expect marks() == List.filled(12, u8(7))
}

test "an older version of a block is reported, whichever block of the ledger lists it" {
  _ = fill(:create, 600, 6)
  older = copy Fs.files["r/pages"]
  _ = fill(:change, 600, 7)
  _ = fill(:change, 1, 8)  // The ledger has to carry the other blocks over.

  number = each(0, 1, 254, 255, 509, 510, 600, 601, 603)
  for at in number * block_size..(number + 1) * block_size { Fs.files["r/pages"][at] = older[at] }
  fault = if 1 <= number <= 600 {
    "block {number} is from another version of the register"
  } else {
    "the header doesn't match the ledger"
  }

  expect marks() fails Error.damaged(fault)
}

test "an older version of a block is reported while there's a journal too" {
  _ = fill(:create, 2, 6)
  older = copy Fs.files["r/pages"]
  _ = fill(:change, 2, 7)
  fill_unsynced(1, 8)
  expect marks() == [8, 7]
  for at in 2 * block_size..3 * block_size { Fs.files["r/pages"][at] = older[at] }
  expect marks() fails Error.damaged("block 2 is from another version of the register")
}

test "a change isn't saved into a register that was moved into the folder's place meanwhile" {
  _ = fill(:create, 2, 6)
  fill_unsynced(2, 7)  // The backup's last change is in its journal.
  io.rename("r", "backup")
  _ = fill(:create, 2, 8)

  var blocks = open("r", :change)
  blocks.write(1, [9])
  io.rename("r", "old")
  io.rename("backup", "r")
  before = copy Fs.files
  expect blocks.commit() fails io.Error { reason: :changed, .. }
  expect Fs.files == before and marks() == [7, 7]
}

type Meddling = move_folder | move_pages | overwrite_pages | cut_pages | remove_pages

test "a change is refused, and writes nothing, however its pages were replaced" {
  _ = fill(:create, each(2, 3), 6)
  io.rename("r", "other")
  _ = fill(:create, 2, 7)
  if each(false, true) { fill_unsynced(2, 8) }

  var blocks = open("r", :change)
  blocks.write(1, [9])
  _ = tasks.sleep(1s)
  match each(Meddling.all) {
    :move_folder => {
      io.rename("r", "old")
      io.rename("other", "r")
    }
    :move_pages => io.rename("other/pages", "r/pages")
    :overwrite_pages => io.open_to_write("r/pages").write_at(0, io.read("other/pages"))
    :cut_pages => io.open_to_write("r/pages").resize(block_size)
    :remove_pages => io.remove("r/pages")
  }

  before = copy Fs.files
  expect blocks.commit() fails io.Error { reason: :changed, .. }
  expect Fs.files == before
}

test "a reader who comes after a waiting writer doesn't go ahead of it" {
  _ = fill(:create, 1, 6)
  _ = tasks.all(
    () => {
      _first = open("r", :read_only)
      _ = tasks.sleep(3s)
    },
    () => {
      _ = tasks.sleep(1s)
      _ = fill(:change, 1, 7)
    },
    () => {
      _ = tasks.sleep(2s)
      expect marks() == [7]
    },
  )
}

// Each reader takes turns of a second, one after another, for ten seconds.
test "a writer only waits for the readers who already had a turn" {
  (readers, arrival) = (each(1..=5), each(50ms, 1s, 2500ms))
  _ = fill(:create, 1, 6)
  start = Clock.monotonic()
  _ = tasks.all(
    () => tasks.map(List.filled_by(readers, at => at), at => {
      _ = tasks.sleep(130ms * at)
      while Clock.monotonic() - start < 10s {
        _turn = open("r", :read_only)
        _ = tasks.sleep(1s)
      }
    }),
    () => {
      _ = tasks.sleep(arrival)
      _turn = open("r", :change)
      expect Clock.monotonic() - start < arrival + 1100ms
    },
  )
}

// A turn takes two locks, so the wait may be for either, or be divided between them.
test "a wait of 10 s in all is reported then, just once, and goes on until the turn comes"
    with Log = FakeLog.new() {
  waits = [0s, 6s, 9800ms, 10200ms, 15s, 25s, 150s]
  (for_pages, for_folder) = (waits[each(0..waits.size)], waits[each(0..waits.size)])
  (access, in_all) = (each(Access.all), max(for_pages, for_folder))
  expected: List<Text> = if in_all < 10s {
    []
  } else {
    ["spellings: waiting for another command to finish"]
  }

  _ = fill(:create, 1, 6)
  _ = tasks.all(
    () => {
      start = Clock.monotonic()
      _ = some(open("r", access)) catch Error(:already_exists) { none }
      expect (Clock.monotonic() - start - in_all).abs() < 100ms
    },
    () => {
      _pages = io.lock("r/pages")
      _ = tasks.sleep(for_pages)
    },
    () => {
      _folder = io.lock("r/")
      _ = tasks.sleep(for_folder)
    },
    () => {
      _ = tasks.sleep(9900ms)
      expect Log.lines.is_empty()
      _ = tasks.sleep(200ms)
      expect Log.lines == expected
    },
  )

  expect Log.lines == expected
}
