test "trimming takes the spaces from around each part, and nothing else" {
  typed = Label { code: " A 1\t", name: "\u{3000}科幻 小说", english: "Science fiction " }
  expect typed.cleaned() == Label { code: "A 1", name: "科幻 小说", english: "Science fiction" }
}
