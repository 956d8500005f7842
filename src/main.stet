// panelscore RULEBOOK MARKS
import cli
import io
import system
import ./lines { Mistake }
import ./marks { Competitor }
import ./report
import ./rulebook { Rulebook }
import ./scoring

const exit_unscored = 1
const exit_bad_input = 2
const exit_output_lost = 3

// Prints each competitor's breakdown and total, from the trimmed means of the judges' marks.
data Options {
  rulebook_file: cli.File,  // the trimming, multipliers, base values and rounding
  marks_file: cli.File,     // each competitor's marks
}

Options is cli.Cli { rulebook_file as "RULEBOOK", marks_file as "MARKS" }

type BadInput { message: Text }

fn load<T: Owned>(file: cli.File, parse: fn(Str) -> T fails Mistake) -> T {
  text = io.read_text(file.path()) catch e { fail BadInput { message: e.unquoted() } }
  parse(text) catch mistake {
    line = if mistake.line_number is some(number) { ":{number}" } else { "" }
    hint = if mistake.invisible is some(c) {
      " (this line has an invisible character, U+{Int(c).hex(4).upper_ascii()})"
    } else {
      ""
    }

    fail BadInput { message: "{file.text()}{line}: {mistake.message}{hint}" }
  }
}

// Returns how many competitors got no total. Nothing is printed unless both files are valid.
fn print_scores(options: Options) -> Int {
  // It scores just what was read.
  claim before print_breakdowns(competitors, rules) {
    last rulebook.parse returned stated
      and identical(rules, stated)
      and last marks.parse returned marked
      and competitors == marked
  }

  claim if succeeds { print_breakdowns.calls.size == 1 }

  rules = load(options.rulebook_file, text => rulebook.parse(text))
  competitors = load(options.marks_file, text => marks.parse(text, rules))
  print_breakdowns(competitors, rules)
}

type Breakdown { text: Text, has_total: Bool }

fn break_down(competitor: Competitor, rules: Rulebook) -> Breakdown {
  proved require competitor.follows(rules)
  claim result.text == report.render(scoring.score_competitor(competitor, rules), rules.trim)
  claim result.has_total == competitor.can_be_totaled(rules.trim)

  card = scoring.score_competitor(competitor, rules)
  Breakdown { text: report.render(card, rules.trim), has_total: card.total is not none }
}

fn print_breakdowns(competitors: [Competitor], rules: Rulebook) -> Int {
  proved require every competitor in competitors { competitor.follows(rules) }
  claim if succeeds {
    result == competitors.count(competitor => not competitor.can_be_totaled(rules.trim))
  }

  // It prints each competitor's own breakdown, once and in order, and nothing else.
  claim if succeeds {
    io.printed() == range_list(0, competitors.size).flat_map(index => {
      gap = if index > 0 { "\n" } else { "" }
      gap.bytes + break_down(competitors[index], rules).text.bytes
    })
  }

  var unscored = 0
  io.with_stdout(print => {
    for index, competitor in competitors {
      breakdown = break_down(competitor, rules)
      if not breakdown.has_total { unscored += 1 }
      if index > 0 { print("\n") }
      print(breakdown.text)
    }
  })

  unscored
}

fn complain(exit_code: u8, message: Str) -> u8 {
  io.report(exit_code, "panelscore: {system.unquoted_line(message)}")
}

fn print_help(help: [LogLine]) {
  io.with_stdout(print => for line in help { print("{line.unquoted()}\n") })
}

fn output_lost(error: io.Error) -> u8 {
  complain(exit_output_lost, "the output is incomplete: {error.unquoted()}")
}

fn main() -> u8 {
  // 0 and 1 both mean that all the breakdowns were printed, or else all the help.
  claim if result <= 1 { print_breakdowns returned _ or print_help returned _ }

  // Once the breakdowns are printed, the exit code says whether anyone has no total.
  claim every print_breakdowns returned count {
    result == if count == 0 { 0 } else { 1 }
  }

  // It prints only by `io.with_stdout`, which notices lost output, and then it exits with 3.
  claim never uses Stdout except [io.with_stdout, Console.line]
  claim Console.line never called
  claim every io.with_stdout failed _ { result == 3 }

  options = cli.read<Options>("panelscore", prints_help: false) catch e {
    if e.reason != :help { return cli.report(e) }
    print_help(e.help) catch error { return output_lost(error) }
    return 0
  }

  unscored = print_scores(options) catch e {
    return match e {
      BadInput(bad) => complain(exit_bad_input, bad.message)
      io.Error(error) => output_lost(error)
    }
  }

  if unscored == 0 { return 0 }
  complain(exit_unscored, "{unscored.with_noun("competitor has", "competitors have")} no total")
}
