// A hash index over a table's records. It uses linear hashing, which adds one bucket at a time, so
// no change has to rewrite the whole index.
import ./pager { Pager }
import ./records { Field, Id }

// `first` is the only field of a table of buckets, and the others are in the indexed records.
pub data Index { first: Field, hash: Field, next: Field }

// Buckets are numbered from 0 here. Those that haven't been split yet use one bit less of the hash.
fn bucket_number(hash: u32, bucket_count: u32) -> Int {
  require bucket_count > 0
  claim 0 <= result < bucket_count

  span = 1 << bucket_count.bit_width()
  number = Int(hash) % span
  if number < bucket_count { number } else { number % (span / 2) }
}

fn Index.bucket(self, edit pager: Pager, hash: u32) -> Id {
  u32(bucket_number(hash, @first.table.count(edit pager)) + 1)
}

// Returns a record that has this hash and passes `is_match`.
pub fn Index.find<E>(
  self,
  edit pager: Pager,
  hash: u32,
  is_match: fn(edit Pager, Id) -> Bool fails E,
) -> Id? {
  if @first.table.count(edit pager) == 0 { return none }
  var candidate = @first.link(edit pager, @bucket(edit pager, hash))
  while candidate is some(id) {
    if @hash.get(edit pager, id) == hash and is_match(edit pager, id) { return id }
    candidate = @next.link(edit pager, id)
  }

  none
}

pub fn Index.add(self, edit pager: Pager, id: Id, hash: u32) {
  if @first.table.count(edit pager) < @hash.table.count(edit pager) { @add_bucket(edit pager) }
  @hash.set(edit pager, id, hash)
  @put_in_bucket(edit pager, id)
}

pub fn Index.remove(self, edit pager: Pager, id: Id) {
  var field = @first, holder = @bucket(edit pager, @hash.get(edit pager, id))
  loop {
    found = field.link(edit pager, holder) else panic("a record is in the bucket for its hash")
    if found == id { break }
    (field, holder) = (@next, found)
  }

  field.set_link(edit pager, holder, @next.link(edit pager, id))
}

fn Index.put_in_bucket(self, edit pager: Pager, id: Id) {
  bucket = @bucket(edit pager, @hash.get(edit pager, id))
  @next.set_link(edit pager, id, @first.link(edit pager, bucket))
  @first.set_link(edit pager, bucket, id)
}

// Splits the bucket that has held the new one's records until now.
fn Index.add_bucket(self, edit pager: Pager) {
  number = @first.table.add(edit pager) - 1
  if number == 0 { return }

  parent = u32(bucket_number(number, number) + 1)
  var moving = @first.link(edit pager, parent)
  @first.set_link(edit pager, parent, none)
  while moving is some(id) {
    moving = @next.link(edit pager, id)
    @put_in_bucket(edit pager, id)
  }
}
