// The file of judges' marks.
import unicode
import ./fraction { Fraction }
import ./lines { Entry, Mistake }
import ./rulebook { Item, ItemRule, Kind, Rulebook }

pub data MarkedItem { item: Item, rule: ItemRule, marks: List<Fraction> }

// An element may be here any number of times. Each of the rulebook's components is here once, with
// no marks if the file has no line for it.
pub data Competitor { name: Text, items: List<MarkedItem> }

pub fn parse(text: Str, rules: Rulebook) -> List<Competitor> {
  var competitors = List<Competitor>(), name_keys = Set<Text>()
  lines.each_entry(text, entry => {
    if entry.keyword == "competitor" {
      name = read_name(entry)
      if not name_keys.add(unicode.name_key(name)) {
        fail entry.mistake("'{name}' is listed twice")
      }

      competitors.push(Competitor { name, items: [] })
    } else {
      marked = read_marked_item(entry, rules)
      edit competitor = competitors.last()
        else fail entry.mistake("marks need a line such as 'competitor: NAME' above them")
      if marked.item.kind == :component and competitor.has(marked.item) {
        fail entry.mistake("'{competitor.name}' already has marks for {marked.item.label()}")
      }

      competitor.items.push(marked)
    }
  })

  if competitors.is_empty() {
    fail Mistake { message: "there's no line such as 'competitor: NAME'" }
  }

  add_missing_components(edit competitors, rules)
  competitors
}

fn Competitor.has(self, item: Item) -> Bool { @items.any(marked => marked.item == item) }

fn read_name(entry: Entry) -> Text {
  if entry.value.is_empty() or not entry.name.is_empty() {
    fail entry.mistake("expected 'competitor: NAME'")
  }

  unicode.words(entry.value).join(" ")
}

fn read_marked_item(entry: Entry, rules: Rulebook) -> MarkedItem {
  kind = Kind.from_name(entry.keyword)
    else fail entry.mistake("expected competitor, element or component, not '{entry.keyword}'")
  item = rulebook.read_item(kind, entry)
  rule =
    rules.items.get(item) else fail entry.mistake("the rulebook has no {kind.name} '{item.name}'")
  MarkedItem { item, rule, marks: unicode.words(entry.value).map(word => entry.read_number(word)) }
}

fn add_missing_components(edit competitors: List<Competitor>, rules: Rulebook) {
  for item, rule in rules.items {
    if item.kind != :component { continue }
    for edit competitor in competitors {
      if not competitor.has(item) { competitor.items.push(MarkedItem { item, rule, marks: [] }) }
    }
  }
}
