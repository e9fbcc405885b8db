import ./pager { Pager }

// Runs `work` as the first change to a new store. The cache is tiny, so that pages keep leaving it.
pub fn in_new_store(work: fn(edit Pager)) {
  pager.create("scratch")
  pager.change("scratch", 4, work)
}
