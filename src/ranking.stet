// Numbers competitors from the best down. Ranks and places are both worked out here.
part proofs/ranking

import ./fraction { Fraction }
import ./sorting { count_above, in_rising_order, is_rising, number_above }

// More points win. Equal points go to the lower number in the first tie-break that differs.
pub data Merit { points: Fraction, tie_breaks: List<Int> }

pub spec fn Merit.beats(self, other: Merit) -> Bool {
  other.points.value().is_below(@points.value())
    or (other.points.value().equals(@points.value()) and @tie_breaks < other.tie_breaks)
}

pub spec fn Merit.position_among(self, merits: [Merit?]) -> Int {
  1 + merits.count(other => other is some(rival) and rival.beats(self))
}

// Returns each one's position, where those who are level share one: 1, 2, 2, 4. Anyone with no
// merit gets none, and pushes nobody down.
pub fn positions(merits: [Merit?]) -> List<Int?> {
  claim result.size == merits.size
  claim every at, merit in merits {
    match merit {
      some(own) => result[at] is some(position) and position == own.position_among(merits)
      none => result[at] is none
    }
  }

  rising = in_rising_order(merits.filter_map(merit => merit?.points))
  keys = merits.map(merit => sort_key(merit, rising))
  proof all_keys_count_alike(keys, merits, rising)
  positions_by_key(keys)
}

// How many have more points, and then the tie-breaks, so a lower key is better. The count stands in
// for the points because std can sort a key that has no fractions.
type SortKey = (Int, List<Int>)

fn sort_key(merit: Merit?, rising: [Fraction]) -> SortKey? {
  proved require is_rising(rising)

  own = try merit
  (count_above(own.points, rising), own.tie_breaks)
}

fn positions_by_key(keys: [SortKey?]) -> List<Int?> {
  claim result.size == keys.size
  claim every at, key in keys { is_position_of(result[at], key, keys) }

  best_first = keys.filter_map(key => key).sorted()
  var found = List<Int?>()
  for at, key in keys {
    invariant every done in 0..at { is_position_of(found[done], keys[done], keys) }

    if key is some(own) {
      proof sorting_keeps_count(own, keys, best_first)
      found.push(1 + count_before(own, best_first))
    } else {
      found.push(none)
    }
  }

  found
}

fn count_before(key: SortKey, sorted: [SortKey]) -> Int {
  proved require sorted.sorted((a, b) => a < b)
  claim result == sorted.count(other => other < key)

  sorted.partition_point(other => other < key)
}

// These last two state rules of fairness that every rank and place obeys. Nothing needs to call
// them: they're proved so that a slip in `beats` or `position_among` can't break those rules.

// Whoever beats someone is ahead of them.
pub proof fn winner_is_ahead(winner: Merit, loser: Merit, merits: [Merit?]) {
  require merits.has(winner), winner.beats(loser)
  claim winner.position_among(merits) < loser.position_among(merits)
}

// Nobody's position depends on the order in which the merits are listed.
pub proof fn order_is_ignored(merit: Merit, merits: [Merit?], reordered: [Merit?]) {
  require is_permutation(merits, reordered)
  claim merit.position_among(merits) == merit.position_among(reordered)
}
