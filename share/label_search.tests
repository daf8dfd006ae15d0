const shelf: List<Label> = [
  Label { code: "110", name: "中国科幻小说", english: "Chinese science fiction" },
  Label { code: "11", name: "小说", english: "Fiction" },
  Label { code: "20", name: "历史" },
]

fn codes_for(typed: Str) -> Text {
  suggest(shelf, typed, label => label).map(label => label.code).join(" ")
}

test "a search finds every word in the code or either name, and puts an exact match first" {
  expect codes_for("") == "110 11 20"
  expect codes_for("科幻") == "110"
  expect codes_for("FICTION　中国") == "110"
  expect codes_for(each("11", "１１", "1\u{200b}1", "小说", " fiction ")) == "11 110"
  expect codes_for("poetry") == ""
}
