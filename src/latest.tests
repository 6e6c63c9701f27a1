fn address(text: Str) -> Address { parse(text) else panic("that's an address") }

test "an address reads back from its name" (written: Address) {
  expect parse("{written}") == written
}

test "a revision's number has one spelling" {
  expect parse_number(each("r0", "r01", "r+1", "r-1", "r", "1", "r1.old")) is none
}

test "a newer run beats a higher revision, and revisions are compared as numbers" {
  older = address("run-2027-01-07T00Z/r11")
  ninth = address("run-2027-01-07T06Z/r9")
  tenth = address("run-2027-01-07T06Z/r10")
  expect successor(none, [older, tenth, ninth]) == tenth
  expect successor(older, [ninth, older]) == ninth
  expect successor(ninth, [older, ninth]) is none
  expect successor(ninth, [older]) is none
  expect successor(none, []) is none
}
