// Commands take turns at a register. Readers share a turn, and a writer has one to itself.
part of blocks

// A command that has waited this long in all says so, once.
const long_wait = 10s
const waiting_notice: LogLine = "spellings: waiting for another command to finish"

// This is 31 years. With `forever` itself, each lock would print a message of its own.
const almost_forever = forever - 1s

// The turn lasts until the lock is dropped.
fn take_turn(folder: Path, access: Access) -> io.Lock {
  tasks.cancel_when(() => wait_for_turn(folder, access), mention_long_wait)
}

// The folder's lock alone would let overlapping readers keep a writer out forever. So everyone also
// locks the pages while they wait for it, and a writer who's waiting holds back later readers.
fn wait_for_turn(folder: Path, access: Access) -> io.Lock {
  is_shared = access is :read_only
  waiting = open_file(folder, access)
  if waiting is some(file) { file.lock(almost_forever, is_shared) }
  io.lock("{folder}/", almost_forever, is_shared) catch io.Error { reason: :missing, .. } {
    fail Error.no_register
  }
}

// Runs until it's canceled, since returning would cancel the wait.
fn mention_long_wait() {
  if tasks.sleep(long_wait) is not :woke { return }
  Log.line(waiting_notice)
  _ = tasks.sleep(forever)
}
