test "a list can have commas or tabs, blank lines, and a comma in a name" {
  expect read("Ó Briain, Seán, sean@example.com, 4\r\n\r\n Ann Kelly \tann@example.com\t\n") == [
    ListedMember { name: "Ó Briain, Seán", address: "sean@example.com", table_number: 4 },
    ListedMember { name: "Ann Kelly", address: "ann@example.com", table_number: none },
  ]
}

test "a mistake is reported with its line" {
  expect read(" \n") fails e and e.message == "List at least one member."
  expect read("Ann, ann@example.com\n\nBo, 3") fails e
    and e.message == "Line 3 has no valid email address."
  expect read("ann@example.com, 3") fails e and e.message.starts_with("Line 1 needs a name")
  expect read("Ann, ann@example.com, {each("0", "three", "3, 4", "bo@example.com")}") fails e
    and e.message == "Line 1 can only have a table number after the address."
}
