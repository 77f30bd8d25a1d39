test "labels sort as a person would sort them" {
  labels = ["2", "10", "2026-9", "2026-10", "A", "a2", "A10", "A10b", "B1"]
  expect labels.reversed().sorted_by(label => sort_key(label)) == labels.list()
}

test "case and leading zeros don't tell labels apart" {
  expect sort_key("a01") == sort_key("A1")
  expect sort_key("A0") != sort_key("A")
  expect sort_key("1-11") != sort_key("11-1")
}

test "numbers sort by value" (a: u64, b: u64) {
  expect (sort_key("T{a}") < sort_key("T{b}")) == (a < b)
}
