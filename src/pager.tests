import system { FakeDisk }
import ./names
import ./page { Entry }

with Fs, Disk, FileInfo, FileControl = FakeDisk.new()

test "a page and the summary are read back after a commit, however long a name is" {
  var pager = create("r", 8)
  root = pager.summary.root
  var contents = pager.take_out(root)
  contents.entries.push(Entry { name: names.parse("रामपुर".repeat(each(1, 500))), offset: 6 })
  pager.put(root, contents)
  pager.summary.name_count = 1
  _ = pager.commit()

  reopened = open_to_read("r")
  expect reopened.summary == Summary { capacity: 8, root, name_count: 1 }
  expect reopened.read(root).value == contents
  expect reopened.check_space([root]) succeeds
  expect reopened.read(Address { ..root, level: 1 }) fails Error.damaged(
    "page 3 is at the wrong level"
  )

  expect reopened.read(Address { id: summary_id, level: 0 }) fails Error.damaged(
    "page 2 can't be read"
  )
}

test "a commit with no changes writes nothing" {
  _ = create("r", 8).commit()
  before = copy Fs.files["r/pages"]
  _ = open_to_change("r").commit()
  expect Fs.files["r/pages"] == before
}
