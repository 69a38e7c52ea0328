test "every party's number can be typed, with or without its comma" {
  for number in 1..=party_count {
    expect read_party_number("{number}") == number
    expect read_party_number(" {number.with_commas()} ") == number
  }
}

test "nothing else is a party's number" {
  typed = each(
    "",
    " ",
    "0",
    "-4",
    "10001",
    "10,001",
    "2.5",
    "2,5",
    "1,00",
    ",4",
    "4,",
    "1e3",
    "0x10",
    "4 4",
    "4th",
    "bear",
    "18446744073709551620",
  )
  expect read_party_number(typed) is none
}
