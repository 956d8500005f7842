expect NameKey("\u{200b} Zoe\u{308} \u{2060} Li\u{ad}").text == "Zo\u{eb} Li"
expect NameKey("2a") != NameKey("2A")
expect NameKey("2a").ignoring_case() == NameKey("2A").ignoring_case()
expect NameKey("\u{202e}A2") != NameKey("A2")
