// What a breakdown has to show, for the claims in report.stet. None of this is run.
import ./competitor { MarkedItem }
import ./fraction { Fraction }
import ./notation { spells, spells_with_preview }
import ./panel { Panel }
import ./scoring { Figure, Row, Scorecard, Section }

// Whether the table has the headings, the elements and then the components, and nothing else.
pub spec fn shows_card(grid: [List<Text>], card: Scorecard) -> Bool {
  elements_end = 1 + line_count(card.elements)
  grid.size >= elements_end
    and grid[0] == ["Item", "Marks (dropped)", "Mean", "Multiplier", "Product", "Base", "Score"]
    and shows_section(grid[1..elements_end], card.elements, "Element subtotal")
    and shows_section(grid[elements_end..], card.components, "Component subtotal")
}

spec fn line_count(section: Section) -> Int {
  if section.rows.is_empty() { 0 } else { section.rows.size + 1 }
}

pub spec fn shows_section(grid: [List<Text>], section: Section, label: Str) -> Bool {
  grid.size == line_count(section)
    and (every at, row in section.rows { shows_row(grid[at], row) })
    and if grid.last() is some(cells) {
      shows_only_score(cells, label, section.subtotal) and cells[1] == ""
    }
}

// Whether each of an item's numbers is under its own heading.
pub spec fn shows_row(cells: [Text], row: Row) -> Bool {
  MarkedItem { rule, marks: given, .. } = row.marked
  working = row.working
    else return shows_only_score(cells, rule.name, none) and shows_marks(cells[1], given)
  cells.size == 7
    and cells[0] == rule.name
    and shows_panel(cells[1], working.panel)
    and shows_figure(cells[2], working.mean)
    and spells(cells[3], rule.multiplier)
    and shows_figure(cells[4], working.product)
    and (if rule.base is some(base) { spells(cells[5], base) } else { cells[5] == "" })
    and shows_figure(cells[6], working.score)
}

spec fn shows_only_score(cells: [Text], label: Str, score: Figure?) -> Bool {
  cells.size == 7
    and cells[0] == label
    and (every column in 2..6 { cells[column] == "" })
    and if score is some(figure) { shows_figure(cells[6], figure) } else { cells[6] == "no score" }
}

pub spec fn shows_marks(cell: Text, given: [Fraction]) -> Bool {
  any words: List<Text> {
    cell == words.join(" ")
      and words.size == given.size
      and every at, mark in given { spells(words[at], mark) }
  }
}

// Whether every mark is listed, with just the dropped ones in parentheses.
pub spec fn shows_panel(cell: Text, trimmed: Panel) -> Bool {
  all_marks = trimmed.lowest + trimmed.kept + trimmed.highest
  any words: List<Text> {
    cell == words.join(" ") and words.size == all_marks.size and every at, mark in all_marks {
      is_kept = trimmed.lowest.size <= at < trimmed.lowest.size + trimmed.kept.size
      if is_kept { spells(words[at], mark) } else { shows_dropped(words[at], mark) }
    }
  }
}

pub spec fn shows_dropped(word: Text, mark: Fraction) -> Bool {
  any number: Text {
    word.bytes == "(" + number.bytes + ")" and spells(number, mark)
  }
}

// There's an arrow exactly when rounding changed the number.
pub spec fn shows_figure(cell: Text, figure: Figure) -> Bool {
  if figure.value.value().equals(figure.exact.value()) { return spells(cell, figure.value) }
  any exact: Text {
    any rounded: Text {
      cell.bytes == exact.bytes + " -> " + rounded.bytes
        and spells(exact, figure.exact)
        and spells(rounded, figure.value)
    }
  }
}

// Whether the line has this name, and then exactly this amount after a minus sign.
pub spec fn shows_deduction(line: Text, name: Text, amount: Fraction) -> Bool {
  any number: Text {
    line.bytes == "  Deduction for " + name.bytes + ": -" + number.bytes + "\n"
      and spells(number, amount)
  }
}

pub spec fn shows_total(text: Text, total: Figure?) -> Bool {
  figure = total else return text == "no score"
  if figure.value.value().equals(figure.exact.value()) {
    return spells_with_preview(text, figure.value)
  }

  any rounded: Text {
    any exact: Text {
      text.bytes == rounded.bytes + ", rounded from " + exact.bytes
        and spells_with_preview(rounded, figure.value)
        and spells(exact, figure.exact)
    }
  }
}
