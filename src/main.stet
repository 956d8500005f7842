// The command line, the files and the exit codes.
import cli
import io
import system
import ./competitor { Competitor }
import ./event { Event }
import ./lines { Mistake }
import ./marks
import ./report
import ./rulebook { Rulebook }
import ./scoring
import ./standings

const exit_unscored = 1
const exit_bad_input = 2
const exit_output_lost = 3

// std/cli's own help can't show two ways to run a command.
const help = """
  usage: panelscore RULEBOOK MARKS
         panelscore --standings RULEBOOK MARKS [RULEBOOK MARKS]...
  Prints each competitor's breakdown and total, from the trimmed means of the judges' marks.
    RULEBOOK     the trimming, multipliers, base values and rounding, and any tie-break or cut
    MARKS        each competitor's marks
    --standings  print ranks and places instead, with a pair of files for each segment in order
    -h, --help

  """

data Options { standings: Bool, files: List<cli.File> }
  where standings or files.size >= 2, "too few arguments for RULEBOOK MARKS: expected 2",
    standings or files.size <= 2, "too many arguments for RULEBOOK MARKS: expected 2",
    files.size > 0 and files.size % 2 == 0, "--standings needs RULEBOOK MARKS for each segment"

Options is cli.Cli { files as "RULEBOOK MARKS" }

type BadInput { message: Text }

fn load<T: Owned>(file: cli.File, parse: fn(Str) -> T fails Mistake) -> T {
  text = io.read_text(file.path()) catch e { fail BadInput { message: e.unquoted() } }
  parse(text) catch mistake {
    line = if mistake.line_number is some(number) { ":{number}" } else { "" }
    hint = if mistake.invisible is some(c) {
      " (this line has an invisible character, U+{Int(c).hex(4).upper_ascii()})"
    } else {
      ""
    }

    fail BadInput { message: "{file.text()}{line}: {mistake.message}{hint}" }
  }
}

// Returns how many competitors got no total. Nothing is printed unless both files are valid.
fn print_scores(rulebook_file: cli.File, marks_file: cli.File) -> Int {
  // It scores just what was read.
  claim before print_breakdowns(competitors, rules) {
    last rulebook.parse returned stated
      and identical(rules, stated)
      and last marks.parse returned marked
      and competitors == marked
  }

  claim if succeeds { print_breakdowns.calls.size == 1 }

  rules = load(rulebook_file, text => rulebook.parse(text))
  competitors = load(marks_file, text => marks.parse(text, rules))
  print_breakdowns(competitors, rules)
}

type Breakdown { text: Text, has_total: Bool }

fn break_down(competitor: Competitor, rules: Rulebook) -> Breakdown {
  proved require competitor.follows(rules)
  claim result.text == report.render(scoring.score_competitor(competitor, rules), rules.trim)
  claim result.has_total == competitor.can_be_totaled(rules.trim)

  card = scoring.score_competitor(competitor, rules)
  Breakdown { text: report.render(card, rules.trim), has_total: card.total is not none }
}

fn print_breakdowns(competitors: [Competitor], rules: Rulebook) -> Int {
  proved require every competitor in competitors { competitor.follows(rules) }
  claim if succeeds {
    result == competitors.count(competitor => not competitor.can_be_totaled(rules.trim))
  }

  // It prints each competitor's own breakdown, once and in order, and nothing else.
  claim if succeeds {
    io.printed() == range_list(0, competitors.size).flat_map(index => {
      gap = if index > 0 { "\n" } else { "" }
      gap.bytes + break_down(competitors[index], rules).text.bytes
    })
  }

  var unscored = 0
  io.with_stdout(print => {
    for index, competitor in competitors {
      breakdown = break_down(competitor, rules)
      if not breakdown.has_total { unscored += 1 }
      if index > 0 { print("\n") }
      print(breakdown.text)
    }
  })

  unscored
}

// Whether every segment's marks file has a name of its own.
spec fn has_separate_marks(files: [cli.File]) -> Bool {
  every later in 0..files.size / 2 {
    every earlier in 0..later { files[2 * earlier + 1].text() != files[2 * later + 1].text() }
  }
}

fn refuse_repeated_marks(files: [cli.File]) {
  claim succeeds == has_separate_marks(files)

  var seen = Set<Text>()
  for segment in 0..files.size / 2 {
    invariant every earlier in 0..segment { seen.has(files[2 * earlier + 1].text()) }
    invariant every name in seen {
      any earlier in 0..segment { files[2 * earlier + 1].text() == name }
    }

    name = files[2 * segment + 1].text()
    if not seen.add(name) {
      fail BadInput { message: "the marks file '{name}' is named for two segments (see --help)" }
    }
  }
}

// The files are a rulebook and then marks, for each segment in turn.
fn load_event(files: [cli.File]) -> Event {
  proved require has_separate_marks(files)

  // Each segment's marks are scored under the rulebook that was read just before them.
  claim before Event.add_segment(_, competitors, rules) {
    last rulebook.parse returned stated
      and identical(rules, stated)
      and last marks.parse returned marked
      and competitors == marked
  }

  var contest = Event()
  for pair in files.chunks(2) {
    rules = load(pair[0], text => rulebook.parse(text))
    competitors = load(pair[1], text => marks.parse(text, rules, contest.cuts()))
    contest.add_segment(competitors, rules)
  }

  contest
}

// Returns how many competitors got no place.
fn print_standings(contest: Event) -> Int {
  claim if succeeds { io.printed() == standings.render(contest).bytes }
  claim if succeeds {
    result == contest.entrants.count(entrant => entrant.place is none)
  }

  io.with_stdout(print => print(standings.render(contest)))
  contest.entrants.count(entrant => entrant.place is none)
}

// Returns how many competitors got no place, or without `--standings`, no total.
fn print_results(options: Options) -> Int {
  if not options.standings { return print_scores(options.files[0], options.files[1]) }
  refuse_repeated_marks(options.files)
  print_standings(load_event(options.files))
}

fn complain(exit_code: u8, message: Str) -> u8 {
  io.report(exit_code, "panelscore: {system.unquoted_line(message)}")
}

fn print_help() { io.with_stdout(print => print(help)) }

fn output_lost(error: io.Error) -> u8 {
  complain(exit_output_lost, "the output is incomplete: {error.unquoted()}")
}

fn main() -> u8 {
  // 0 and 1 both mean that all the breakdowns were printed, or all the standings or the help.
  claim if result <= 1 {
    print_breakdowns returned _ or print_standings returned _ or print_help returned _
  }

  // Once the breakdowns are printed, the exit code says whether anyone has no total.
  claim every print_breakdowns returned count {
    result == if count == 0 { 0 } else { 1 }
  }

  // Once the standings are printed, it says whether anyone has no place.
  claim every print_standings returned count {
    result == if count == 0 { 0 } else { 1 }
  }

  // It prints only by `io.with_stdout`, which notices lost output, and then it exits with 3.
  claim never uses Stdout except [io.with_stdout, Console.line]
  claim Console.line never called
  claim every io.with_stdout failed _ { result == 3 }

  options = cli.read<Options>("panelscore", prints_help: false) catch e {
    if e.reason != :help { return cli.report(e) }
    print_help() catch error { return output_lost(error) }
    return 0
  }

  unscored = print_results(options) catch e {
    return match e {
      BadInput(bad) => complain(exit_bad_input, bad.message)
      io.Error(error) => output_lost(error)
    }
  }

  if unscored == 0 { return 0 }
  lacked = if options.standings { "place" } else { "total" }
  complain(exit_unscored, "{unscored.with_noun("competitor has", "competitors have")} no {lacked}")
}
