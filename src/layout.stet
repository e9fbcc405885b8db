// Where each field of each record is. These numbers are part of the saved format, as are the hash
// functions of the indexes, so a change to either needs a new signature for the journal. Adding an
// area doesn't, if its zeros are right for the stores that lack it.
import ./edges { Direction, Edges }
import ./storage/index { Index }
import ./storage/journal_format { Area }
import ./storage/records { Chain, Field, Id, Table }

pub type CompanyId = Id
pub type GroupId = Id

pub const companies = Table { area: 1, words: 9 }
pub const companies_by_name = index_of(companies, buckets: 2)
pub const company_name_start = companies.field(2)
pub const company_name_size = companies.field(3)
pub const company_group = companies.field(6)

// Names, four bytes to a record.
pub const name_word = Table { area: 3, words: 1 }.field(0)

// From an owner to a company that it holds a stake in.
pub const stakes = edges_in(
  Table { area: 4, words: 8 },
  buckets: 5,
  first_outgoing: companies.field(4),
  first_incoming: companies.field(5),
)

// These go by the ids of the stakes and of the companies. They have areas of their own, which read
// as zeros in a store from before sizes, so all of its stakes are unsized.
pub const stake_size = Table { area: 10, words: 1 }.field(0)
pub const company_total = Table { area: 11, words: 1 }.field(0)

pub const group_table = Table { area: 6, words: 8 }
pub const group_size = group_table.field(4)

pub const group_members = Chain {
  first: group_table.field(5),
  next: companies.field(7),
  previous: companies.field(8),
}

// All the groups, in order. The list's head is the only record of its table.
const order_head = Table { area: 7, words: 2 }

pub const group_order = Chain {
  first: order_head.field(0),
  next: group_table.field(0),
  previous: group_table.field(1),
}

pub const last_group = order_head.field(1)
pub const group_position_high = group_table.field(2)
pub const group_position_low = group_table.field(3)

// From a group to another that it holds stakes in, with the number of those stakes.
pub const links = edges_in(
  Table { area: 8, words: 9 },
  buckets: 9,
  first_outgoing: group_table.field(6),
  first_incoming: group_table.field(7),
)

pub const link_count = links.table.field(8)

// An index uses words 0 and 1 of its table's records.
fn index_of(table: Table, buckets: Area) -> Index {
  Index {
    first: Table { area: buckets, words: 1 }.field(0),
    hash: table.field(0),
    next: table.field(1),
  }
}

// Edges use words 0 to 7 of their table's records.
fn edges_in(table: Table, buckets: Area, first_outgoing: Field, first_incoming: Field) -> Edges {
  Edges {
    table,
    by_ends: index_of(table, buckets),
    forward: Direction {
      far_end: table.field(2),
      chain: Chain { first: first_outgoing, next: table.field(3), previous: table.field(4) },
    },
    backward: Direction {
      far_end: table.field(5),
      chain: Chain { first: first_incoming, next: table.field(6), previous: table.field(7) },
    },
  }
}
