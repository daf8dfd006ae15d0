// This breaks a rule on purpose, as state.tests does. limits.tests breaks the other two, and
// compares them with what the mutations refuse.
import ../helpers/breaking { wuxia_refusal }

test "nobody adds a retired category to a mapping" {
  expect wuxia_refusal(["novels", "legends"], ["1", "2"])
    == "nobody adds a retired category to a mapping"
}
