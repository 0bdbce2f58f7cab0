// Reads the names that a command is given, from its arguments and its lists.
import cli
import io
import system
import ./linking { Row }
import ./names { Problem }
import ./options { Batch, Rows }

pub data BadInput { message: Text }

pub fn read_argument<T: Owned>(argument: Str, label: Str, parse: fn([u8]) -> T fails Problem) -> T {
  typed = system.raw_name_bytes(argument)
  parse(typed) catch problem { fail BadInput { message: "{label} {problem.message}" } }
}

// One bad name refuses the whole batch.
pub fn read_batch<T: Owned>(
  batch: Batch,
  parse_argument: fn([u8]) -> T fails Problem,
  parse_line: fn([u8]) -> T fails Problem,
) -> List<T> {
  var found = List<T>()
  for at, typed in batch.names {
    found.push(read_argument(typed, "name {at + 1}", parse_argument))
  }

  read_lists(batch.from, (line, _) => found.push(parse_line(line)))
  found
}

// The arguments make one row, and so does each line of a list.
pub fn read_rows(given: Rows) -> List<Row> {
  var rows = List<Row>()
  if given.official is some(official) {
    var row = Row { official: read_argument(official, "name 1", names.parse), names: [] }
    for at, typed in given.names {
      row.names.push(read_argument(typed, "name {at + 2}", names.parse))
    }

    rows.push(row)
  }

  read_lists(given.from, (line, place) => rows.push(linking.parse_line(line, place)))
  rows
}

// Passes on each line, with its place for a message.
fn read_lists(files: [cli.FileOrDash], handle: fn([u8], Str) fails Problem) {
  for at, file in files {
    label = if files.size == 1 { "line" } else { "list {at + 1}, line" }
    read_list(file.path(), label, handle) catch io.Error(failure) {
      fail BadInput { message: "{failure}" }
    }
  }
}

// Blank lines are skipped. `each_line` would drop a byte-order mark that may belong to a name.
fn read_list(path: Path?, label: Str, handle: fn([u8], Str) fails Problem) {
  var line_number = 0, input = io.reader_or_stdin(path)
  while input.read_until('\n') is some(line) {
    line_number += 1
    place = "{label} {line_number}"
    handle(line, place) catch problem {
      if problem is not :blank { fail BadInput { message: "{place} {problem.message}" } }
    }
  }
}
