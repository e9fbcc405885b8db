// Helpers for tests that compare how much work is done in a small store and in a large one.
import system { Disk }
import ./books { Books }
import ./register
import ./storage/pager { Pager }

// Makes a store with these unsized stakes, each as (owner, company).
pub fn store_with(store: Path, held: [(Text, Text)]) {
  pager.create(store)
  pager.change(store, 1000, (edit pages) => {
    var books = Books()
    for (owner, company) in held { _ = register.buy(edit books, edit pages, owner, company) }
  })
}

// Counts the pages that `work` reads. The cache holds just one, so each step to another is a read.
pub fn page_reads(store: Path, work: fn(edit Pager)) -> Int {
  pager.change(store, 1, (edit pages) => {
    reads = Disk.read_at.calls.size
    work(edit pages)
    Disk.read_at.calls.size - reads
  })
}
