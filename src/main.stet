// The command line, the files and the exit codes.
import cli
import io
import system
import ./competitor { Competitor }
import ./event { Event }
import ./lines { Mistake }
import ./marks
import ./names { CompetitorKey }
import ./report
import ./rulebook { Rulebook }
import ./scoring
import ./standings

const exit_no_total_or_place = 1
const exit_bad_input = 2
const exit_output_lost = 3

// std/cli's own help can't show two ways to run a command.
const help = """
  usage: panelscore RULEBOOK MARKS
         panelscore --standings RULEBOOK MARKS [RULEBOOK MARKS]...
  Prints each competitor's breakdown and total, from the trimmed means of the judges' marks.
    RULEBOOK     the trimming, multipliers, base values and rounding, and any tie-break or cut
    MARKS        each competitor's marks
    --standings  print ranks and places instead, with a pair of files for each segment in order
    -h, --help

  """

data Options { standings: Bool, files: List<cli.File> }
  where standings or files.size >= 2, "too few arguments for RULEBOOK MARKS: expected 2",
    standings or files.size <= 2, "too many arguments for RULEBOOK MARKS: expected 2",
    files.size > 0 and files.size % 2 == 0, "--standings needs RULEBOOK MARKS for each segment"

Options is cli.Cli { files as "RULEBOOK MARKS" }

// One segment's pair of files.
data SegmentFiles { rulebook: cli.File, marks: cli.File }

fn Options.segments(self) -> List<SegmentFiles> {
  claim 2 * result.size == @files.size
  claim every at, segment in result {
    identical(segment.rulebook, @files[2 * at]) and identical(segment.marks, @files[2 * at + 1])
  }

  List.filled_by(@files.size / 2, at => SegmentFiles {
    rulebook: @files[2 * at],
    marks: @files[2 * at + 1],
  })
}

type BadInput { message: Text }

fn load<T: Owned>(file: cli.File, parse: fn(Str) -> T fails Mistake) -> T {
  text = io.read_text(file.path()) catch e { fail BadInput { message: e.unquoted() } }
  parse(text) catch mistake {
    line = if mistake.line_number is some(number) { ":{number}" } else { "" }
    hint = if mistake.invisible is some(c) {
      " (this line has an invisible character, U+{Int(c).hex(4).upper_ascii()})"
    } else {
      ""
    }

    fail BadInput { message: "{file.text()}{line}: {mistake.message}{hint}" }
  }
}

fn load_segment(
  files: SegmentFiles,
  cuts: Map<CompetitorKey, Int> = Map(),
) -> (Rulebook, List<Competitor>) {
  rules = load(files.rulebook, text => rulebook.parse(text))
  competitors = load(files.marks, text => marks.parse(text, rules, cuts))
  (rules, competitors)
}

// Returns how many competitors got no total. Nothing is printed unless both files are valid.
fn load_and_print_breakdowns(files: SegmentFiles) -> Int {
  // It scores just what was read.
  claim before print_breakdowns(competitors, rules) {
    last rulebook.parse returned stated
      and identical(rules, stated)
      and last marks.parse returned marked
      and competitors == marked
  }

  claim if succeeds { print_breakdowns.calls.size == 1 }

  (rules, competitors) = load_segment(files)
  print_breakdowns(competitors, rules)
}

type Breakdown { text: Text, has_total: Bool }

fn break_down(competitor: Competitor, rules: Rulebook) -> Breakdown {
  proved require competitor.follows(rules)
  claim result.text == report.render(scoring.score_competitor(competitor, rules), rules.trim)
  claim result.has_total == competitor.can_be_totaled(rules.trim)

  card = scoring.score_competitor(competitor, rules)
  Breakdown { text: report.render(card, rules.trim), has_total: card.total is not none }
}

fn print_breakdowns(competitors: [Competitor], rules: Rulebook) -> Int {
  proved require every competitor in competitors { competitor.follows(rules) }
  claim if succeeds {
    result == competitors.count(competitor => not competitor.can_be_totaled(rules.trim))
  }

  // It prints each competitor's own breakdown, once and in order, and nothing else.
  claim if succeeds {
    io.printed() == range_list(0, competitors.size).flat_map(index => {
      gap = if index > 0 { "\n" } else { "" }
      gap.bytes + break_down(competitors[index], rules).text.bytes
    })
  }

  var without_total = 0
  io.with_stdout(print => {
    for index, competitor in competitors {
      breakdown = break_down(competitor, rules)
      if not breakdown.has_total { without_total += 1 }
      if index > 0 { print("\n") }
      print(breakdown.text)
    }
  })

  without_total
}

// Returns how many competitors got no place. Nothing is printed unless all the files are valid.
fn load_and_print_standings(segments: [SegmentFiles]) -> Int {
  refuse_repeated_marks(segments)
  print_standings(load_event(segments))
}

// Whether every segment's marks file has a name of its own.
spec fn has_separate_marks(segments: [SegmentFiles]) -> Bool {
  every at, later in segments {
    every earlier in segments[..at] { earlier.marks.text() != later.marks.text() }
  }
}

fn refuse_repeated_marks(segments: [SegmentFiles]) {
  claim succeeds == has_separate_marks(segments)

  var seen = Set<Text>()
  for at, files in segments {
    invariant every name in seen {
      any earlier in segments[..at] { earlier.marks.text() == name }
    }

    name = files.marks.text()
    if not seen.add(name) {
      fail BadInput { message: "the marks file '{name}' is named for two segments (see --help)" }
    }
  }
}

fn load_event(segments: [SegmentFiles]) -> Event {
  proved require has_separate_marks(segments)

  // Each segment's marks are scored under the rulebook that was read just before them.
  claim before Event.add_segment(_, competitors, rules) {
    last rulebook.parse returned stated
      and identical(rules, stated)
      and last marks.parse returned marked
      and competitors == marked
  }

  var contest = Event()
  for files in segments {
    (rules, competitors) = load_segment(files, contest.cuts())
    contest.add_segment(competitors, rules)
  }

  contest
}

fn print_standings(contest: Event) -> Int {
  claim if succeeds { io.printed() == standings.render(contest).bytes }
  claim if succeeds {
    result == contest.entrants.count(entrant => entrant.place is none)
  }

  io.with_stdout(print => print(standings.render(contest)))
  contest.entrants.count(entrant => entrant.place is none)
}

fn complain(exit_code: u8, message: Str) -> u8 {
  io.report(exit_code, "panelscore: {system.unquoted_line(message)}")
}

fn print_help() { io.with_stdout(print => print(help)) }

fn output_lost(error: io.Error) -> u8 {
  complain(exit_output_lost, "the output is incomplete: {error.unquoted()}")
}

fn main() -> u8 {
  // 0 and 1 both mean that all the breakdowns were printed, or all the standings or the help.
  claim if result <= 1 {
    print_breakdowns returned _ or print_standings returned _ or print_help returned _
  }

  // Once the breakdowns are printed, the exit code says whether anyone has no total.
  claim every print_breakdowns returned count {
    result == if count == 0 { 0 } else { 1 }
  }

  // Once the standings are printed, it says whether anyone has no place.
  claim every print_standings returned count {
    result == if count == 0 { 0 } else { 1 }
  }

  // It prints only by `io.with_stdout`, which notices lost output, and then it exits with 3.
  claim never uses Stdout except [io.with_stdout, Console.line]
  claim Console.line never called
  claim every io.with_stdout failed _ { result == 3 }

  options = cli.read<Options>("panelscore", prints_help: false) catch e {
    if e.reason != :help { return cli.report(e) }
    print_help() catch error { return output_lost(error) }
    return 0
  }

  segments = options.segments()
  lacking = (if options.standings {
    load_and_print_standings(segments)
  } else {
    load_and_print_breakdowns(segments[0])
  }) catch e {
    return match e {
      BadInput(bad) => complain(exit_bad_input, bad.message)
      io.Error(error) => output_lost(error)
    }
  }

  if lacking == 0 { return 0 }
  subject = lacking.with_noun("competitor has", "competitors have")
  lacked = if options.standings { "place" } else { "total" }
  complain(exit_no_total_or_place, "{subject} no {lacked}")
}
