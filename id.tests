import json { Json }

type Order {}

test "the text is 13 digits, with the most significant first" {
  expect "{Id<Order>.from_bits(0)}" == "0000000000000"
  expect "{Id<Order>.from_bits(32 * 32 + 31)}" == "000000000010Z"
  expect "{Id<Order>.from_bits(u64.max_value())}" == "FZZZZZZZZZZZZ"
}

test "the digits are Crockford's" {
  for value, digit in "0123456789ABCDEFGHJKMNPQRSTVWXYZ".char_list() {
    expect Id<Order>.from_bits(u64(value)).text() == "000000000000{digit}"
  }
}

test "lower case is read, and so are the letters that look like 0 and 1" {
  expect Id<Order>.parse("fzzzzzzzzzzzz") == Id<Order>.from_bits(u64.max_value())
  expect Id<Order>.parse("0000000OoIiLl") == Id<Order>.parse("0000000001111")
}

test "a text that isn't an identifier is refused" {
  too_wide = "G000000000000"
  text = each(
    "",
    "000000000000",
    "00000000000000",
    too_wide,
    "000000000000U",
    " 000000000000",
    "-000000000001",
    "00000000000é",
  )
  expect Id<Order>.parse(text) is none
}

test "texts read back, and sort as their identifiers do" (a: Id<Order>, b: Id<Order>) {
  expect Id<Order>.parse("{a}") == a and Id<Order>.parse("{a}".lower_ascii()) == a
  expect ("{a}" < "{b}") == (a < b)
}

data Receipt is Json { order: Id<Order> }

test "JSON has an identifier as its text" {
  receipt = Receipt { order: Id.from_bits(u64.max_value()) }
  expect json.encode(receipt) == `{"order":"FZZZZZZZZZZZZ"}`
  expect json.decode<Receipt>(json.encode(receipt)) == receipt
  expect json.decode<Receipt>(`{"order":"GZZZZZZZZZZZZ"}`) fails json.Error { path: "order", .. }
}
