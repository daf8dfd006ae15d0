// Returns the ISBN that has this serial number.
fn isbn_for(serial: Int) -> Text {
  start = "9787{serial.zero_pad(8)}"
  List.filled_by(10, last => "{start}{last}").first_where(it => is_valid(it)) else panic("one fits")
}

test "hyphens, spaces, wide digits and invisible characters make no difference" {
  typed = each(
    "978-7-000-00001-8",
    " 978 7\u{a0}000\u{3000}00001 8\t",
    "９７８－７－０００－００００１－８",
    "978\u{2011}7\u{2013}000\u{2014}00001\u{2212}8",
    "\u{feff}\u{200e}978\u{ad}7000\u{200b}00001\u{2060}8\u{202c}",
  )
  expect cleaned(typed) == "9787000000018"
}

test "an ISBN is 13 digits that start with 978 or 979" {
  expect is_valid(each("9787000000018", "9780306406157", "9791090636071", "9787000000070"))
}

test "nothing else is one, even if it adds up" {
  typed = each(
    "",
    "0306406152",
    "9777000000019",
    "97870000000180",
    "978700000007",
    "978700000001B",
    "978.7000000018",
    "9.787E+12",
    "97870000000①8",
  )
  expect not is_valid(cleaned(typed))
}

test "a slip in any one digit is noticed" (serial: u16) {
  right = isbn_for(serial)
  for at in 0..13 {
    for digit in 0..10 {
      typed = "{right[..at]}{digit}{right[at + 1..]}"
      expect is_valid(typed) == (typed == right)
    }
  }
}
