fn spelled(text: Str) -> Text? { FlightNumber.read(text).map(number => number.text()) }

test "a flight number has one spelling" {
  expect spelled(each("LH400", "lh400", "LH 400", " LH 0400 ")) == "LH400"
  expect spelled("u2 0012") == "U212" and spelled("4U9") == "4U9"
  expect spelled("ezy 001a") == "EZY1A"
}

test "anything else isn't a flight number" {
  expect spelled(each("", "LH", "LHA", "400", "12345", "LH12345", "LH4AA", "LH+4", "L-4", "ÄB1"))
    is none
}

test "a spelling reads back as itself" (text: Text, number: u16) {
  for attempt in [text, "{text.first_bytes(3)}{number}"] {
    if spelled(attempt) is some(spelling) { expect spelled(spelling) == spelling }
  }
}
