// Reads a ladder such as "|a b*|c", whose subject has no mapping, whose parent is mapped to a and
// to b, which is retired, and whose grandparent is mapped to c.
fn ladder_of(text: Str) -> Ladder {
  text.split('|')
    .list()
    .map(rung => Rung { subject_id: "", links: rung.words().list().map(link_of) })
}

fn link_of(word: Str) -> Link {
  Link { category_id: word.cut('*').0, is_retired: word.ends_with("*") }
}

// Returns what's chosen, a slash, and what's over the cap.
fn placed(book: [Str], cap: Size) -> Text {
  placement = place(book.map(ladder_of), cap)
  "{placement.chosen.join(" ")}/{placement.over_cap.join(" ")}"
}

test "a subject uses its own mapping, or else only its nearest mapped ancestor's" {
  expect placed(["b a|c"], 9) == "b a/"
  expect placed(["||c|d"], 9) == "c/"
  expect placed(["||"], 9) == "/"
  expect placed([], 9) == "/"
}

test "retired categories are skipped, and a mapping that has no others is passed over" {
  expect placed(["a* b|c"], 9) == "b/"
  expect placed(["a*|b* c*|d"], 9) == "d/"
  expect placed(["a*|b*"], 9) == "/"
}

test "neither a duplicate nor a retired category uses up a place" {
  expect placed(["a", "|a", "x* b a", "c"], 2) == "a b/c"
}

test "a more important subject comes first, even if it borrows" {
  expect placed(["|b c", "a"], 2) == "b c/a"
}

test "a category is exact if any of the book's subjects maps to it" {
  book = ["|a b", "a|b"].map(ladder_of)
  expect not is_borrowed(book, "a") and is_borrowed(book, "b")
}
