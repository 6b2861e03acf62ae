import bytes
import json { Json }

type Order {}

test "the text is 13 digits, with the most significant first" {
  expect "{Id<Order>.from_bits(0)}" == "0000000000000"
  expect "{Id<Order>.from_bits(32 * 32 + 31)}" == "000000000010Z"
  expect "{Id<Order>.from_bits(u64.max_value())}" == "FZZZZZZZZZZZZ"
}

test "the digits are Crockford's" {
  for value, digit in "0123456789ABCDEFGHJKMNPQRSTVWXYZ".char_list() {
    expect Id<Order>.from_bits(u64(value)).text() == "000000000000{digit}"
  }
}

test "lower case is read, and so are the letters that look like 0 and 1" {
  expect Id<Order>.parse("fzzzzzzzzzzzz") == Id<Order>.from_bits(u64.max_value())
  expect Id<Order>.parse("0000000OoIiLl") == Id<Order>.parse("0000000001111")
}

test "the only ASCII characters that are read are the digits, in either case, and O, I and L" {
  ascii = List.filled_by(128, c => Char(u8(c)))
  expect ascii.filter(c => Id<Order>.parse("000000000000{c}") is not none)
    == "0123456789ABCDEFGHIJKLMNOPQRSTVWXYZabcdefghijklmnopqrstvwxyz".char_list()
  expect ascii.filter(c => Id<Order>.parse("{c}000000000000") is not none)
    == "0123456789ABCDEFILOabcdefilo".char_list()
}

test "a text that isn't an identifier is refused" {
  too_wide = "G000000000000"
  text = each(
    "",
    "000000000000",
    "00000000000000",
    too_wide,
    "000000000000U",
    " 000000000000",
    "-000000000001",
    "00000000000é",
    "000000000000_",
    "0000000000001\n",
    "000000-0000001",
  )
  expect Id<Order>.parse(text) is none
}

test "texts read back, and sort as their identifiers do" (a: Id<Order>, b: Id<Order>) {
  expect Id<Order>.parse("{a}") == a and Id<Order>.parse("{a}".lower_ascii()) == a
  expect ("{a}" < "{b}") == (a < b)
}

data Receipt is Json { order: Id<Order> }

test "JSON has an identifier as its text" {
  receipt = Receipt { order: Id.from_bits(u64.max_value()) }
  expect json.encode(receipt) == `{"order":"FZZZZZZZZZZZZ"}`
  expect json.decode<Receipt>(json.encode(receipt)) == receipt
  expect json.decode<Receipt>(`{"order":"GZZZZZZZZZZZZ"}`) fails json.Error { path: "order", .. }
}

test "JSON reads the spellings that parse does, and never a number" {
  expect json.decode<Receipt>(`{"order":"0000000OoIiLz"}`).order.text() == "000000000111Z"
  value = each(`" 0000000000001"`, `"1"`, "1000000000000", "null")
  expect json.decode<Receipt>("\{\"order\":{value}}") fails json.Error { path: "order", .. }
}

// The first byte says that 13 bytes of text follow. Users' saved records depend on this form.
test "Stet's binary format has an identifier as its text, and reads it back" (id: Id<Order>) {
  var saved: List<u8> = [64 + 13]
  saved.extend(id.text())
  expect bytes.encode(id) == saved and bytes.try_decode<Id<Order>>(saved) == id
}
