// An identifier, which is one machine word with a type that says what it identifies.

must not panic

import ./base32

// Kind is a marker type of the user's own, such as `type Order {}`. It takes no room.
pub type Id<Kind> { pub readonly bits: u64 }

Id is Ordered

// Makes an identifier from a number that was stored, such as a database key.
pub fn Id.from_bits(bits: u64) -> Id<Kind> { Id { bits } }

// Reads an identifier's text, in either case. Returns none if it isn't one.
pub fn Id.parse(text: Str) -> Id<Kind>? { Id { bits: try base32.decode(text) } }

// The text is always 13 characters, and sorts as the identifier does. Formats such as JSON write it
// too, since many of their readers would round a number this large.
pub Id<Kind> is Shown, FromText {
  misfit = "must be an identifier of 13 base-32 digits"

  fn text(self) -> Text { base32.encode(@bits) }

  fn read(text: Str) -> Id<Kind>? {
    claim result == Id<Kind>.parse(text)

    Id.parse(text)
  }
}
