expect NameKey("\u{200b} Zoe\u{308} \u{2060} Li\u{ad}").text == "Zo\u{eb} Li"
expect NameKey("2a") != NameKey("2A")
expect NameKey("2a").for_competitor() == NameKey("2A").for_competitor()
expect NameKey("\u{202e}A2") != NameKey("A2")
