// An entry without its line, which is only borrowed.
data Parts { line_number: Int, keyword: Text, name: Text, value: Text }

fn entries(text: Str) -> List<Parts> {
  var found = List<Parts>()
  each_entry(text, entry => {
    Entry { line_number, keyword, name, value, .. } = entry
    found.push(Parts { line_number, keyword, name, value })
  })

  found
}

expect entries("\u{feff} component \tSkating  skills : 1  2 ")
  == [Parts { line_number: 1, keyword: "component", name: "Skating skills", value: "1  2" }]

expect entries("competitor: Team #3")
  == [Parts { line_number: 1, keyword: "competitor", name: "", value: "Team #3" }]

test "a line is split at its first colon, so that its reader can refuse any other" {
  expect entries("a: b: c") == [Parts { line_number: 1, keyword: "a", name: "", value: "b: c" }]
}

test "an entry keeps its line's own spacing" {
  var typed = List<Text>()
  each_entry("\u{feff} a  b :1 \n# c\nd:\t2", entry => typed.push(entry.line))
  expect typed == ["a  b :1", "d:\t2"]
}

expect entries("a: 1\nb 2") fails Mistake {
  line_number: 2,
  message: "this line has no colon",
  invisible: none,
}

expect entries(": 1") fails Mistake {
  line_number: 1,
  message: "this line starts with a colon",
  invisible: none,
}

test "comments and blank lines are skipped but counted, however lines end" {
  text = ["# a: 1", "b: 2", " ", "  # c", "d:"].join(each("\n", "\r\n", "\r"))
  expect entries(text).map(entry => entry.line_number) == [2, 5]
}

// An editor may show any of these as the end of a line.
fn unusual_line_break() -> Str { each("\u{b}", "\u{c}", "\u{85}", "\u{2028}", "\u{2029}") }

test "a comment or a name can't swallow what looks like the next line" {
  text = "a: 1\n{each("# a jump", "competitor: Ada")}{unusual_line_break()}element 2A: 1 2 3"
  expect entries(text) fails Mistake {
    line_number: 2,
    message: "this line has an unusual line break inside it",
    invisible: none,
  }
}

test "an unusual line break at either end of a line is just space" {
  space = unusual_line_break()
  expect entries("{space}\n{space}a: 1{space}")
    == [Parts { line_number: 2, keyword: "a", name: "", value: "1" }]
}
