import system { FakeDisk }
import ./names
import ./page { Entry }

with Fs, Disk, FileInfo, FileControl = FakeDisk.new()

test "a page and the summary are read back after a commit, however long a name is" {
  var pager = create("r", 8)
  root = pager.summary.root
  var contents = pager.take_out(root)
  contents.entries.push(Entry {
    name: names.of_any_length("रामपुर".repeat(each(1, 500))),
    offset: 6,
  })

  pager.put(root, contents)
  pager.summary.name_count = 1
  _ = pager.commit()

  reopened = open_to_read("r")
  expect reopened.summary == Summary { capacity: 8, root, name_count: 1 }
  expect reopened.read(root).value == contents
  expect reopened.check_space([root]) succeeds
  expect reopened.read(Address { ..root, level: 1 }) fails Error.damaged(
    "page 3 is at the wrong level"
  )

  expect reopened.read(Address { id: summary_id, level: 0 }) fails Error.damaged(
    "page 2 can't be read"
  )
}

test "a commit with no changes writes nothing" {
  _ = create("r", 8).commit()
  before = copy Fs.files["r/pages"]
  _ = open_to_change("r").commit()
  expect Fs.files["r/pages"] == before
}

test "the summary is saved even if no page was put" {
  var pager = create("r", 8)
  pager.remove(pager.summary.root)
  _ = pager.commit()
  expect open_to_read("r").summary.capacity == 8
}

table Length | letters: Size {
  short      | 1
  long       | 1500
}

type Step = allocate(Length) | rewrite(u8, Length) | remove(u8) | reopen

fn page_of(time: Size, length: Length) -> Page {
  Page { entries: [Entry { name: names.of_any_length("a".repeat(length.letters)), offset: time }] }
}

// The claims about the tree assume this, as `file_is_faithful`.
test "a page reads back as it was put, and a new address isn't in use" (steps: List<Step>) {
  var pager = create("r", 8), expected = Map<Address, Page>()
  expected[pager.summary.root] = Page { entries: [] }
  for time, step in steps {
    addresses = expected.keys()
    match step {
      :allocate(length) => {
        address = pager.allocate(0)
        expect not expected.has(address)
        expected[address] = page_of(time, length)
        pager.put(address, expected[address])
      }
      :rewrite(pick, length) => if addresses.size > 0 {
        address = addresses[Int(pick) % addresses.size]
        expect pager.take_out(address) == expected[address]
        expected[address] = page_of(time, length)
        pager.put(address, expected[address])
      }
      :remove(pick) => if addresses.size > 0 {
        address = addresses[Int(pick) % addresses.size]
        pager.remove(address)
        _ = expected.swap_remove(address)
      }
      :reopen => {
        _ = pager.commit()
        pager = open_to_change("r")
      }
    }

    pager.check_space(expected.keys())
    for address, contents in expected { expect pager.read(address).value == contents }
  }
}
