fn entries(text: Str) -> List<Entry> {
  var found = List<Entry>()
  each_entry(text, entry => found.push(entry))
  found
}

expect entries("\u{feff} component \tSkating  skills : 1  2 ")
  == [Entry { line_number: 1, keyword: "component", name: "Skating skills", value: "1  2" }]

expect entries("competitor: Team #3: Juniors")
  == [Entry { line_number: 1, keyword: "competitor", name: "", value: "Team #3: Juniors" }]

expect entries("a: 1\nb 2") fails Mistake { line_number: 2, message: "this line has no colon" }
expect entries(": 1") fails Mistake { line_number: 1, message: "this line starts with a colon" }

test "comments and blank lines are skipped but counted, however lines end" {
  text = ["# a: 1", "b: 2", " ", "  # c", "d:"].join(each("\n", "\r\n", "\r"))
  expect entries(text).map(entry => entry.line_number) == [2, 5]
}
