// Tables of fixed-size records, each in an area of the pager, and lists that link their records.
import ./journal_format { Area }
import ./page_file { Full }
import ./pager { Pager }

// Records are numbered from 1, so that a field can hold 0 for none.
pub type Id = u32

pub data Table { area: Area, words: u8 } where area != header_area and words > 0
pub data Field { table: Table, word: u8 } where word < table.words

// The header has these words for each table.
const header_area = 0
type Counter = last_id | first_free | count

inline fn Table.counter(self, edit pager: Pager, counter: Counter) -> u32 {
  pager.word(header_area, @area * Counter.all.size + Int(counter))
}

fn Table.set_counter(self, edit pager: Pager, counter: Counter, value: u32) {
  pager.set_word(header_area, @area * Counter.all.size + Int(counter), value)
}

pub fn Table.field(self, word: u8) -> Field { Field { table: self, word } }

pub fn Table.count(self, edit pager: Pager) -> u32 { @counter(edit pager, :count) }

// Adds a record whose fields are all 0. It reuses a removed record if there is one.
pub fn Table.add(self, edit pager: Pager) -> Id {
  id = as_link(@counter(edit pager, :first_free)) else return @add_run(edit pager, 1)
  @set_counter(edit pager, :first_free, @field(0).get(edit pager, id))
  @set_counter(edit pager, :count, @count(edit pager) + 1)
  @field(0).set(edit pager, id, 0)
  id
}

// Adds records with consecutive ids, and returns the first.
pub fn Table.add_run(self, edit pager: Pager, count: Size) -> Id {
  require count > 0

  last_id = @counter(edit pager, :last_id)
  @set_counter(edit pager, :last_id, u32.of(Int(last_id) + count) else fail Full {})
  @set_counter(edit pager, :count, @count(edit pager) + u32(count))
  last_id + 1
}

// A removed record's first word links it to the one that was removed before it.
pub fn Table.remove(self, edit pager: Pager, id: Id) {
  for word in 1..@words { @field(word).set(edit pager, id, 0) }
  @field(0).set(edit pager, id, @counter(edit pager, :first_free))
  @set_counter(edit pager, :first_free, id)
  @set_counter(edit pager, :count, @count(edit pager) - 1)
}

inline fn Field.offset(self, id: Id) -> Size {
  require id > 0

  (Int(id) - 1) * @table.words + @word
}

pub fn Field.get(self, edit pager: Pager, id: Id) -> u32 { pager.word(@table.area, @offset(id)) }

pub fn Field.set(self, edit pager: Pager, id: Id, value: u32) {
  pager.set_word(@table.area, @offset(id), value)
}

fn as_link(word: u32) -> Id? {
  if word == 0 { none } else { word }
}

// Reads a field that holds another record's id, or none.
pub fn Field.link(self, edit pager: Pager, id: Id) -> Id? { as_link(@get(edit pager, id)) }

pub fn Field.set_link(self, edit pager: Pager, id: Id, target: Id?) {
  @set(edit pager, id, target else 0)
}

// A doubly linked list for each record of one table, its head, whose items are another's records.
pub data Chain { first: Field, next: Field, previous: Field }

pub fn Chain.add(self, edit pager: Pager, head: Id, item: Id) {
  @insert_after(edit pager, head, none, item)
}

// With no `previous` item, it goes first.
pub fn Chain.insert_after(self, edit pager: Pager, head: Id, previous: Id?, item: Id) {
  next = @after(edit pager, head, previous)
  @join(edit pager, head, previous, item)
  @join(edit pager, head, item, next)
}

pub fn Chain.remove(self, edit pager: Pager, head: Id, item: Id) {
  @join(edit pager, head, @previous.link(edit pager, item), @next.link(edit pager, item))
}

// Returns the item after `previous`, or the first if that's none.
pub fn Chain.after(self, edit pager: Pager, head: Id, previous: Id?) -> Id? {
  if previous is some(item) { @next.link(edit pager, item) } else { @first.link(edit pager, head) }
}

fn Chain.join(self, edit pager: Pager, head: Id, left: Id?, right: Id?) {
  if left is some(item) {
    @next.set_link(edit pager, item, right)
  } else {
    @first.set_link(edit pager, head, right)
  }

  if right is some(item) { @previous.set_link(edit pager, item, left) }
}

pub fn Chain.items(self, edit pager: Pager, head: Id, at_most: Size? = none) -> List<Id> {
  var items = List<Id>()
  while at_most != items.size and @after(edit pager, head, items.last()) is some(item) {
    items.push(item)
  }

  items
}

// Returns the number of items, or `limit` if that's less. It reads no further than it has to.
pub fn Chain.size_up_to(self, edit pager: Pager, head: Id, limit: Size) -> Size {
  var item: Id? = none
  for size in 0..limit { item = @after(edit pager, head, item) else return size }
  limit
}
