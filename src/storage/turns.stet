// Whose turn it is to use a store. The folder's lock keeps commands apart, but serves them in no
// order. So each command first takes a number, higher than those of all that are waiting, and holds
// it as a shared lock on one byte of the page file. That writes nothing, and ends with the command.
import io { File, Folder }
import system { Disk }
import ./page_file

// The numbers start again whenever nobody is waiting.
const number_count = 1 << 48

// The byte that stands for the number 0.
table Queue | start: Size {
  changes   | 0
  reports   | number_count
}

// Locks the folder, after each command that's already waiting, unless both are reports.
pub fn lock(folder: Folder, is_shared: Bool) -> io.Lock {
  file = page_file.open(folder, may_write: not is_shared)
  number = next_number(file)
  own = if is_shared { Queue.reports } else { Queue.changes }
  if Disk.lock(file.handle, own.start + number, 1, :shared) is :failed(reason) {
    fail file.error(reason)
  }

  // Only those near the front look often, so that a long queue doesn't keep the machine busy.
  own.wait_for_those_before(file, max(number - 16, 0), pause: 16ms)
  own.wait_for_those_before(file, number, pause: 1ms)

  // The number is given up as the file closes, once the folder is locked.
  folder.lock(shared: is_shared)
}

fn Queue.wait_for_those_before(self, file: File, number: Int, pause: Duration) {
  while Queue.changes.has_any(file, 0, number)
      or (self is :changes and Queue.reports.has_any(file, 0, number)) {
    if Timer.sleep(pause) is not :woke { fail file.error(:canceled) }
  }
}

// Commands that start together may get the same one, and then go in either order.
fn next_number(file: File) -> Int {
  var low = 0, high = number_count
  while is_taken_from(file, low) and low < high {
    middle = (low + high) / 2
    if is_taken_from(file, middle) { low = middle + 1 } else { high = middle }
  }

  low
}

fn is_taken_from(file: File, number: Int) -> Bool {
  Queue.all.any(queue => queue.has_any(file, number, number_count))
}

// Whether a command in this queue has a number in `first..end`.
fn Queue.has_any(self, file: File, first: Int, end: Int) -> Bool {
  if first == end { return false }
  match Disk.is_locked(file.handle, @start + first, end - first) {
    :locked => true
    :unlocked => false
    :failed(reason) => fail file.error(reason)
  }
}
