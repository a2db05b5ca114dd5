// Constants for the store's tables and indexes.

// The key of a table that has one row at most, or of an index that's only used for counting.
pub const only_key = 0

// The store counts the rows that have an index's key up to this, so claims about a count allow for
// it.
pub const max_count = 1 << 50
