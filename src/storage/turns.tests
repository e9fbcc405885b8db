// Tests the queue through the pager, as commands use it.
import system { FakeDisk }
import tasks
import ./pager { GaveUp, change, create, first_word, view }

with Fs, Disk, FileInfo, FileControl = FakeDisk.new()

test "changes at the same time take turns" {
  create("store")
  simulate(only: [], () => {
    _ = tasks.map_index(3, _ => change("store", 1, (edit pager) => {
      count = pager.word(0, 0)
      _ = tasks.sleep(1ms)
      pager.set_word(0, 0, count + 1)
    }))
  })

  expect first_word("store") == 3
}

test "reports that keep overlapping don't keep a change out" {
  create("store")
  started = Clock.monotonic()
  _ = tasks.map_index(3, task => {
    _ = tasks.sleep(100ms * task)
    if task < 2 {
      for _ in 0..20 {
        view("store", 1, (edit _pager) => { _ = tasks.sleep(200ms) })
      }
    } else {
      change("store", 1, (edit pager) => pager.set_word(0, 0, 1))
      expect Clock.monotonic() - started < 1s
    }
  })
}

// Times are in tenths of a second.
type Tenths = Int where 0 <= it < 8
data Visit { start: Tenths, length: Tenths }
type Visits = List<Visit> where it.size <= 8

test "a change waits just for the reports that came before it, which run side by side" (
  reports: Visits,
  change_start: Tenths,
) {
  create("store")
  (started, slack) = (Clock.monotonic(), 30ms)
  earlier = reports.filter(report => report.start <= change_start)
  free_at = (earlier.map(report => report.start + report.length) + [change_start + 1]).max() else 0
  _ = tasks.map_index(reports.size + 1, task => {
    if reports.get(task) is some(report) {
      _ = tasks.sleep(100ms * report.start)
      is_changed = view("store", 1, (edit pager) => {
        if report.start <= change_start {
          expect Clock.monotonic() - started < 100ms * report.start + slack
        }

        _ = tasks.sleep(100ms * report.length)
        pager.word(0, 0) == 1
      })

      expect is_changed == (report.start > change_start)
    } else {
      _ = tasks.sleep(100ms * change_start + 50ms)
      change("store", 1, (edit pager) => {
        expect Clock.monotonic() - started < 100ms * free_at + slack
        pager.set_word(0, 0, 1)
      })
    }
  })
}

test "a report waits for a change that's waiting behind another report" {
  create("store")
  _ = tasks.map_index(4, task => {
    _ = tasks.sleep(200ms * task)
    match task {
      0 => change("store", 1, (edit _pager) => { _ = tasks.sleep(1s) })
      1 => _ = first_word("store")
      2 => change("store", 1, (edit pager) => pager.set_word(0, 0, 1))
      else => expect first_word("store") == 1
    }
  })
}

type Errand = report | change | refused_change
data Arrival { errand: Errand, delay: Tenths, length: Tenths }

// Each change sets a word of its own. No two commands start together.
test "a report sees just the changes that came before it, whatever else is waiting" (
  arrivals: [Arrival; 8],
) {
  set_time_limit(120s)
  create("store")
  _ = tasks.map_index(arrivals.size, task => {
    _ = tasks.sleep(20ms * arrivals[..task + 1].sum(arrival => Int(arrival.delay) + 1))
    Arrival { errand, length, .. } = arrivals[task]
    if errand is :report {
      view("store", 1, (edit pager) => {
        for at, other in arrivals {
          expect (pager.word(0, at) == 1) == (at < task and other.errand is :change)
        }

        _ = tasks.sleep(100ms * length)
      })
    } else {
      change("store", 1, (edit pager) => {
        pager.set_word(0, task, 1)
        _ = tasks.sleep(100ms * length)
        if errand is :refused_change { fail GaveUp {} }
      }) catch GaveUp(_) {}
    }
  })
}

test "changes that keep overlapping don't keep a report out" {
  create("store")
  started = Clock.monotonic()
  _ = tasks.map_index(3, task => {
    _ = tasks.sleep(70ms * task)
    if task < 2 {
      for _ in 0..20 {
        change("store", 1, (edit _pager) => { _ = tasks.sleep(200ms) })
      }
    } else {
      _ = first_word("store")
      expect Clock.monotonic() - started < 1s
    }
  })
}
