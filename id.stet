// An identifier, which is one machine word with a type that says what it identifies.

must not panic

// Kind is a marker type of the user's own, such as `type Order {}`. It takes no room.
pub type Id<Kind> { pub readonly bits: u64 }

Id is Ordered

// Makes an identifier from a number that was stored, such as a database key.
pub fn Id.from_bits(bits: u64) -> Id<Kind> { Id { bits } }
