// An identifier's text has one fixed form, reads back, and sorts as the identifier does.

part of proved

pub proof fn text_reads_back(id: Id<Order>) {
  claim Id<Order>.parse(id.text()) == id

  base32.reads_back(id.bits)
}

pub proof fn text_sorts_as_identifiers_do(a: Id<Order>, b: Id<Order>) {
  claim (a.text() < b.text()) == (a < b)

  base32.keeps_order(a.bits, b.bits)
}

// Texts are stored, so their form must never change. It's written out here from README.md, and
// shares no constant or helper with base32.stet.

pub proof fn text_is_the_number_in_base_32(id: Id<Order>) {
  claim id.text().size == 13
  claim every at in 0..13 { id.text()[at] == upper_digits[digit_of(id, at)] }
}

// This goes both ways, so every spelling is read as its identifier, and any other text is refused.
pub proof fn parse_reads_just_the_spellings(text: Str, id: Id<Order>) {
  claim (Id<Order>.parse(text) == id)
    == (text.size == 13 and every at in 0..13 { spells(text[at], digit_of(id, at)) })

  if Id<Order>.parse(text) is some(parsed) and text.size == 13 {
    if every at in 0..13 { spells(text[at], digit_of(id, at)) } {
      prove every at in 0..13 { digit_of(id, at) == digit_of(parsed, at) }
    }
  }
}

const upper_digits = "0123456789ABCDEFGHJKMNPQRSTVWXYZ"
const lower_digits = "0123456789abcdefghjkmnpqrstvwxyz"

spec fn spells(c: u8, digit: Int) -> Bool {
  require 0 <= digit < 32

  c == upper_digits[digit]
    or c == lower_digits[digit]
    or (digit == 0 and c is 'O' | 'o')
    or (digit == 1 and c is 'I' | 'i' | 'L' | 'l')
}

// Counts from the most significant of the 13 digits.
spec fn digit_of(id: Id<Order>, at: Int) -> Int {
  require 0 <= at < 13

  id.bits / (1 << (5 * (12 - at))) % 32
}
