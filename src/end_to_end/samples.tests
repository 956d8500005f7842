// The rulebooks and marks that the end-to-end tests share. Each rulebook ends with a line break, so
// that a test can add lines to it.

const drop_none = "drop lowest: 0\ndrop highest: 0\n"
const drop_both_ends = "drop lowest: 1\ndrop highest: 1\n"

pub const one_element_rules = "{drop_none}element A: multiplier 1\n"
pub const one_component_rules = "{drop_both_ends}component Style: multiplier 2\n"

// What one_component_rules makes of the marks 9 7 8.
pub const ada_breakdown = """
  Ada
    Item                Marks (dropped)  Mean  Multiplier  Product  Base  Score
    Style               (7) 8 (9)        8.00        2.00    16.00        16.00
    Component subtotal                                                    16.00
    Total: 16.00

  """

// Values and rounding like those of a real competition.
pub const realistic_rules = """
  drop lowest: 1
  drop highest: 1
  element 3Lz: multiplier 0.59 base 5.90
  component Skills: multiplier 2
  round element product: half-away-from-zero
  round component mean: half-away-from-zero

  """

// The same, with the lines that catch typing slips.
pub const checked_rules = """
  judges: 5
  range element: -5 to 5 step 1
  range component: 0 to 10 step 0.25
  {realistic_rules}
  """

// The rest are for `skater`. The jump scores its mean plus 3.
const jump_rule = "element 2A: multiplier 1 base 3\n"
pub const untrimmed_rules = "{drop_none}{jump_rule}component Skills: multiplier 1\n"
pub const trimmed_rules = "{drop_both_ends}{jump_rule}component Skills: multiplier 1\n"
pub const double_skills_rules = "{drop_none}{jump_rule}component Skills: multiplier 2\n"

// A competitor's lines, with the marks for one element and one component.
pub fn skater(name: Str, jump: Str, skills: Str) -> Text {
  "competitor: {name}\nelement 2A: {jump}\ncomponent Skills: {skills}\n"
}
