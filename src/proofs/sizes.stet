// The most items that a list can hold when the program runs. A proof's own lists have no limit, so
// a proof needs this one to show that what it builds could be a real List, or that a position could
// be a real Size. Every list in the game meets it, so it leaves no game out.
pub const max_list_size = 1 << 48
