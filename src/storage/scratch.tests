import ./pager { CacheSize, Pager }

// Runs `work` as the first change to a new store. The default cache is tiny, so that pages keep
// leaving it.
pub fn in_new_store(cache_size: CacheSize = 4, work: fn(edit Pager)) {
  pager.create("scratch")
  pager.change("scratch", cache_size, work)
}
