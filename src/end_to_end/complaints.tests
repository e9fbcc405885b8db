// The words that the tests expect. They're a copy, so that a change to the program's is noticed.
pub const name_form = "must not be empty, have control characters, or begin or end with a space"
pub const plain_form = "must be in Unicode form NFC, with no invisible character or no-break space"
pub const size_form = "must be above 0 and at most 100, in digits with up to four after a point"

// What `apply` says of a line.
pub const no_line_end = "it has no line end, so the input may have been cut off"
pub const bad_shape = "expected buy or sell, an owner and a company, with tabs between them"
pub const bad_name = "a name {name_form}"
pub const look_alike = "a name {plain_form}"
pub const bad_size = "a size {size_form}"
