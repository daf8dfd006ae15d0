test "each invisible character is ignorable, and some that are ignorable aren't invisible" {
  six = "\u{ad}\u{200b}\u{200c}\u{200d}\u{2060}\u{feff}"
  expect without_invisible(six) == "" and looks_blank(six)
  other = each("\u{34f}", "\u{200e}", "\u{3164}", "\u{fe0f}")
  expect without_invisible(other) == other and looks_blank(other)
}
