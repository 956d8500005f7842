// Lays out a competitor's breakdown and total.
import printf
import unicode
import ./competitor { Deduction, MarkedItem }
import ./fraction { Fraction }
import ./layout {
  shows_card, shows_deduction, shows_figure, shows_panel, shows_row, shows_section, shows_total,
}
import ./numeral
import ./panel { Panel, Trim }
import ./scoring { Figure, Row, Scorecard, Section }

const score_places = 2

const headings: List<Text> = [
  "Item", "Marks (dropped)", "Mean", "Multiplier", "Product", "Base", "Score",
]

pub fn render(card: Scorecard, trim: Trim) -> Text {
  claim before unicode.format_table(grid, _) { shows_card(grid, card) }

  // Nobody's scores are printed under another name.
  claim result.bytes.starts_with(printf.replace_control_chars(card.name).bytes + "\n")

  // After the table come the deductions, an explanation for each item that has no score, and then
  // the total.
  claim any total: Text {
    shows_total(total, card.total)
      and result.bytes.ends_with(
        "\n"
          + deduction_lines(card.deductions).bytes
          + explanations(card.elements, trim).bytes
          + explanations(card.components, trim).bytes
          + "  Total: "
          + total.bytes
          + "\n"
      )
  }

  name = printf.replace_control_chars(card.name)
  deducted = deduction_lines(card.deductions)
  explained = explanations(card.elements, trim) + explanations(card.components, trim)
  "{name}\n{table_text(card)}{deducted}{explained}  Total: {total_text(card.total)}\n"
}

fn table_text(card: Scorecard) -> Text {
  claim result.is_empty() or result.bytes.last() == '\n'

  grid = card_cells(card)
  if grid.size == 1 { return "  No marks were given.\n" }
  var text = ""
  for line in unicode.format_table(grid, [:left, :left, :right, :right, :right, :right, :right])
      .lines() {
    text.add("  {line}\n")
  }

  text
}

fn deduction_lines(deductions: [Deduction]) -> Text {
  claim result.bytes == deductions.flat_map(deduction => deduction_line(deduction).bytes)

  var text = ""
  for deduction in deductions { text.add(deduction_line(deduction)) }
  text
}

// An amount such as 0.125 is shown in full, since no rulebook rounds it.
fn deduction_line(deduction: Deduction) -> Text {
  claim shows_deduction(result, printf.replace_control_chars(deduction.name), deduction.amount)

  name = printf.replace_control_chars(deduction.name)
  "  Deduction for {name}: -{score_text(deduction.amount)}\n"
}

fn explanations(section: Section, trim: Trim) -> Text {
  claim result.bytes == section.rows.flat_map(row => {
    if row.working is none { "  " + explain_short_panel(row.marked, trim).bytes + "\n" } else { [] }
  })

  var text = ""
  for row in section.rows {
    if row.working is none { text.add("  {explain_short_panel(row.marked, trim)}\n") }
  }

  text
}

fn card_cells(card: Scorecard) -> List<List<Text>> {
  claim shows_card(result, card)

  var grid: List<List<Text>> = [headings]
  grid.append(section_cells(card.elements, "Element subtotal"))
  grid.append(section_cells(card.components, "Component subtotal"))
  grid
}

fn section_cells(section: Section, label: Str) -> List<List<Text>> {
  claim shows_section(result, section, label)

  if section.rows.is_empty() { return [] }
  var grid = section.rows.map(row_cells)
  grid.push(score_only_cells(label, "", section.subtotal))
  grid
}

fn row_cells(row: Row) -> List<Text> {
  claim shows_row(result, row)

  MarkedItem { rule, marks: given, .. } = row.marked
  working =
    row.working else return score_only_cells(rule.name, given.map(mark_text).join(" "), none)
  [
    rule.name,
    panel_text(working.panel),
    figure_text(working.mean),
    score_text(rule.multiplier),
    figure_text(working.product),
    rule.base.map(score_text) else "",
    figure_text(working.score),
  ]
}

fn score_only_cells(label: Str, marks_text: Str, score: Figure?) -> List<Text> {
  [label, marks_text, "", "", "", "", score.map(figure_text) else "no score"]
}

fn panel_text(trimmed: Panel) -> Text {
  claim shows_panel(result, trimmed)

  words = trimmed.lowest.map(dropped_text)
    + trimmed.kept.map(mark_text)
    + trimmed.highest.map(dropped_text)
  words.join(" ")
}

fn mark_text(mark: Fraction) -> Text { numeral.write(mark, 0) }
fn dropped_text(mark: Fraction) -> Text { "({mark_text(mark)})" }
pub fn score_text(score: Fraction) -> Text { numeral.write(score, score_places) }

fn figure_text(figure: Figure) -> Text {
  claim shows_figure(result, figure)

  proof figure.value.equals_by_value(figure.exact)
  if figure.value == figure.exact { return score_text(figure.value) }
  "{score_text(figure.exact)} -> {score_text(figure.value)}"
}

fn total_text(total: Figure?) -> Text {
  claim shows_total(result, total)

  figure = total else return "no score"
  proof figure.value.equals_by_value(figure.exact)
  text = numeral.write_with_preview(figure.value, score_places)
  if figure.value == figure.exact {
    text
  } else {
    "{text}, rounded from {score_text(figure.exact)}"
  }
}

fn explain_short_panel(marked: MarkedItem, trim: Trim) -> Text {
  label = printf.replace_control_chars(marked.label())
  given = marked.marks.size.with_noun("mark", "marks")
  dropping = "dropping the {trim.lowest} lowest and {trim.highest} highest"
  "No score for {label}: it has {given}, and needs {trim.marks_needed()} to leave one after {dropping}."
}
