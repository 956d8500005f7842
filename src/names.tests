expect ItemKey("\u{200b} Zoe\u{308} \u{2060} Li\u{ad}").text == "Zo\u{eb} Li"
expect ItemKey("2a") != ItemKey("2A")
expect CompetitorKey("2a") == CompetitorKey("2A")
expect ItemKey("\u{202e}A2") != ItemKey("A2")

test "a name is blank exactly when nothing is left of it to compare" {
  for code in 0..=0x10ffff {
    c = Char.of(u32(code)) else continue
    expect is_blank_name("{c}") == visible_form("{c}").is_empty()
  }
}
