// A word as 13 digits of Crockford's base 32. The digits are in ASCII order and there are always
// 13, so texts sort as their numbers do.

must not panic

const size = 13
const alphabet = "0123456789ABCDEFGHJKMNPQRSTVWXYZ"

// Looking a character up is several times faster than the branches in value_of.
const values: List<u8?> = List.filled_by(256, c => value_of(u8(c)))

pub fn encode(word: u64) -> Text {
  claim result.size == size
  claim every at in 0..size { result[at] == alphabet[digit(word, at)] }

  var text = ""
  text.reserve(size)
  for at in 0..size { text.push(alphabet[digit(word, at)]) }
  text
}

// Returns none unless the text is 13 digits whose number fits in a word.
pub fn decode(text: Str) -> u64? {
  claim (result is not none)
    == (text.size == size
      and text.bytes.all(c => value_of(c) is not none)
      and value_of(text[0]) is some(first)
      and first < 16)
  claim if result is some(word) {
    every at in 0..size { value_of(text[at]) == digit(word, at) }
  }

  if text.size != size { return none }
  var word: u64 = 0
  for at, c in text.bytes {
    invariant every i in 0..at {
      value_of(text[i]) is some(value) and value == (word >> (5 * (at - 1 - i))) & 31
    }

    invariant word < 1 << (5 * at)

    proof table_is_right(c)
    if word >> 59 != 0 { return none }
    word = (word << 5) | try values[c]
  }

  word
}

// Counts from the most significant digit, which has only four bits.
fn digit(word: u64, at: Int) -> u8 {
  require 0 <= at < size

  u8((word >> (5 * (size - 1 - at))) & 31)
}

// As Crockford's scheme asks, case is ignored, and the letters that look like 0 and 1 are read so.
fn value_of(c: u8) -> u8? {
  upper = c.upper_ascii()
  match upper {
    '0'..='9' => upper - '0'
    'A'..='H' => upper - 'A' + 10
    'J'..='K' => upper - 'J' + 18
    'M'..='N' => upper - 'M' + 20
    'P'..='T' => upper - 'P' + 22
    'V'..='Z' => upper - 'V' + 27
    'O' => 0
    'I' | 'L' => 1
    else => none
  }
}

proof fn table_is_right(c: u8) { claim values[c] == value_of(c) }

pub proof fn reads_back(word: u64) {
  claim decode(encode(word)) == word

  spec text = encode(word)
  if decode(text) is some(decoded) { digits_decide(word, decoded) }
}

proof fn digits_decide(a: u64, b: u64) {
  require every at in 0..size { digit(a, at) == digit(b, at) }
  claim a == b
}

pub proof fn keeps_order(a: u64, b: u64) { claim (encode(a) < encode(b)) == (a < b) }
