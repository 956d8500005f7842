// Reads the file of judges' marks, and gives each line to the competitor above it.
import unicode
import ./competitor { Competitor, MarkedItem }
import ./deduction_line { read_deduction }
import ./item_line { are_marks_of, is_acceptable, read_marks }
import ./lines { Entry, Mistake }
import ./names { CompetitorKey, ItemKey, is_blank_name }
import ./rulebook { Kind, Rulebook }

const keywords = "competitor, element, component or deduction"

// `cuts` has those who may not be listed, each with the number of the segment that was their last.
pub fn parse(
  text: Str,
  rules: Rulebook,
  cuts: Map<CompetitorKey, Int> = Map(),
) -> List<Competitor> {
  claim if succeeds { result.size > 0 }
  claim if succeeds {
    every competitor in result { competitor.follows(rules) }
  }

  // Nobody is listed twice, or after they were cut.
  claim if succeeds { result.all_distinct(competitor => competitor.key) }
  claim if succeeds {
    every competitor in result { not cuts.has(competitor.key) }
  }

  // Every entry has a colon, so no name has swallowed one.
  claim if succeeds {
    every competitor in result { not competitor.name.has(':') }
  }

  var competitors = List<Competitor>(), listed = Set<CompetitorKey>()
  lines.each_entry(text, entry => {
    invariant every competitor in competitors { competitor.follows_so_far(rules) }
    invariant every competitor in competitors {
      listed.has(competitor.key) and not cuts.has(competitor.key)
    }

    match entry.keyword {
      "competitor" => competitors.push(read_competitor(entry, edit listed, cuts))
      "deduction" => add_deduction(edit competitors, entry)
      else => add_item(edit competitors, entry, rules)
    }
  })

  if competitors.is_empty() {
    fail Mistake { message: "there's no line such as 'competitor: NAME'" }
  }

  for edit competitor in competitors { competitor.add_missing_components(rules) }

  competitors
}

// `listed` has everyone that the file has named so far.
fn read_competitor(
  entry: Entry,
  edit listed: Set<CompetitorKey>,
  cuts: Map<CompetitorKey, Int>,
) -> Competitor {
  name = read_name(entry)
  key = CompetitorKey(name)
  if not listed.add(key) { fail entry.mistake("'{name}' is listed twice") }
  if cuts.get(key) is some(number) {
    fail entry.mistake("'{name}' was cut after segment {number}")
  }

  Competitor { name, key, items: [], deductions: [] }
}

fn read_name(entry: Entry) -> Text {
  claim if succeeds { not result.has(':') }

  if is_blank_name(entry.value) or not entry.name.is_empty() {
    fail entry.mistake("expected 'competitor: NAME'")
  }

  name = unicode.words(entry.value).join(" ")
  if name.has(':') {
    advice = "is a line break missing in '{name}'?"
    fail entry.mistake("a competitor's name can't contain a colon; {advice}")
  }

  name
}

fn add_deduction(edit competitors: List<Competitor>, entry: Entry) {
  deduction = read_deduction(entry)
  edit competitor = competitor_above(edit competitors, entry)
  competitor.deductions.push(deduction)
}

fn add_item(edit competitors: List<Competitor>, entry: Entry, rules: Rulebook) {
  marked = read_marked_item(entry, rules)
  edit competitor = competitor_above(edit competitors, entry)
  if marked.item.kind == :component and competitor.has(marked.item) {
    fail entry.mistake("'{competitor.name}' already has marks for {marked.label()}")
  }

  competitor.items.push(marked)
}

// Read the entry before calling this, so that a mistake in the line itself is reported first.
fn competitor_above(competitors: [Competitor], entry: Entry) -> edit Competitor fails Mistake {
  competitors.last() else fail entry.mistake(match entry.keyword {
    "deduction" => "a deduction needs a line such as 'competitor: NAME' above it"
    else => "marks need a line such as 'competitor: NAME' above them"
  })
}

fn read_marked_item(entry: Entry, rules: Rulebook) -> MarkedItem {
  claim if succeeds {
    rules.items.get(result.item) == result.rule and result.is_in_range(rules)
  }

  claim if succeeds {
    result.item.kind.name == entry.keyword and result.item.key == ItemKey(entry.name)
  }

  spec words = unicode.words(entry.value)
  claim if succeeds {
    is_acceptable(words, result.item.kind, rules) and are_marks_of(words, result.marks)
  }

  kind = Kind.from_name(entry.keyword)
    else fail entry.mistake("expected {keywords}, not '{entry.keyword}'")
  item = rulebook.read_item(kind, entry)
  rule =
    rules.items.get(item) else fail entry.mistake("the rulebook has no {kind.name} '{entry.name}'")
  MarkedItem { item, rule, marks: read_marks(entry, kind, rules) }
}
