// Numbers competitors from the best down. Ranks and places are both worked out here.
import ./fraction { Fraction }
import ./panel { in_rising_order }

// More points win. Equal points go to the lower number in the first tie-break that differs.
pub data Merit { points: Fraction, tie_breaks: List<Int> }

// Returns each one's position, where those who are level share one: 1, 2, 2, 4. Anyone with no
// merit gets none, and pushes nobody down.
pub fn positions(merits: [Merit?]) -> List<Int?> {
  rising = in_rising_order(merits.filter_map(merit => merit?.points))
  keys = merits.map(merit => merit.map(given => sort_key(given, rising)))
  best_first = keys.filter_map(key => key).sorted()
  keys.map(key => key.map(own => 1 + best_first.partition_point(other => other < own)))
}

// A lower key is better. It has no fractions, so that std can sort it.
fn sort_key(merit: Merit, rising: [Fraction]) -> (Int, List<Int>) {
  (count_above(merit.points, rising), merit.tie_breaks)
}

pub fn count_above(number: Fraction, rising: [Fraction]) -> Int {
  rising.size - rising.partition_point(other => not number.is_below(other))
}
