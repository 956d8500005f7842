// Numbers competitors from the best down. Ranks and places are both worked out here.
import ./fraction { Fraction }
import ./sorting { count_above, in_rising_order, is_rising, number_above }

// More points win. Equal points go to the lower number in the first tie-break that differs.
pub data Merit { points: Fraction, tie_breaks: List<Int> }

pub spec fn Merit.beats(self, other: Merit) -> Bool {
  other.points.value().is_below(@points.value())
    or (other.points.value().equals(@points.value()) and @tie_breaks < other.tie_breaks)
}

pub spec fn Merit.position_among(self, merits: [Merit?]) -> Int {
  1 + merits.count(other => other is some(rival) and rival.beats(self))
}

// Returns each one's position, where those who are level share one: 1, 2, 2, 4. Anyone with no
// merit gets none, and pushes nobody down.
pub fn positions(merits: [Merit?]) -> List<Int?> {
  claim result.size == merits.size
  claim every at, merit in merits {
    match merit {
      some(own) => result[at] is some(position) and position == own.position_among(merits)
      none => result[at] is none
    }
  }

  rising = in_rising_order(merits.filter_map(merit => merit?.points))
  keys = merits.map(merit => sort_key(merit, rising))

  prove every at, merit in merits {
    if merit is some(own) and keys[at] is some(key) {
      1 + number_before(key, keys) == own.position_among(merits)
    }
  } by {
    if merit is some(own) and keys[at] is some(key) {
      keys_count_alike(key, own, keys, merits, rising)
    }
  }

  positions_by_key(keys)
}

// A lower key is better. It has no fractions, so that std can sort it.
type SortKey = (Int, List<Int>)

spec fn is_key_of(key: SortKey?, merit: Merit?, points: [Fraction]) -> Bool {
  own = merit else return key is none
  points.has(own.points)
    and key is some((above, tie_breaks))
    and above == number_above(own.points, points)
    and tie_breaks == own.tie_breaks
}

fn sort_key(merit: Merit?, rising: [Fraction]) -> SortKey? {
  proved require is_rising(rising)

  own = try merit
  (count_above(own.points, rising), own.tie_breaks)
}

proof fn keys_count_alike(
  key: SortKey,
  merit: Merit,
  keys: [SortKey?],
  merits: [Merit?],
  points: [Fraction],
) {
  require is_key_of(key, merit, points), keys.size == merits.size
  require every at, other in merits { is_key_of(keys[at], other, points) }
  claim 1 + number_before(key, keys) == merit.position_among(merits)

  if merits.size > 0 {
    last = merits.size - 1
    keys_count_alike(key, merit, keys[..last], merits[..last], points)
    if merits[last] is some(rival) {
      sorting.counts_keep_order(rival.points, merit.points, points)
    }
  }
}

spec fn number_before(key: SortKey, keys: [SortKey?]) -> Int {
  keys.count(other => other is some(rival) and rival < key)
}

proof fn sorting_keeps_count(key: SortKey, keys: [SortKey?], sorted: [SortKey]) {
  require is_permutation(sorted, keys.filter_map(other => other))
  claim sorted.count(other => other < key) == number_before(key, keys)

  gaps_are_not_counted(key, keys)
}

proof fn gaps_are_not_counted(key: SortKey, keys: [SortKey?]) {
  claim keys.filter_map(other => other).count(other => other < key) == number_before(key, keys)
}

fn positions_by_key(keys: [SortKey?]) -> List<Int?> {
  claim result.size == keys.size
  claim every at, key in keys { is_position_of(result[at], key, keys) }

  best_first = keys.filter_map(key => key).sorted()
  var found = List<Int?>()
  for at, key in keys {
    invariant every done in 0..at { is_position_of(found[done], keys[done], keys) }

    if key is some(own) {
      proof sorting_keeps_count(own, keys, best_first)
      found.push(1 + count_before(own, best_first))
    } else {
      found.push(none)
    }
  }

  found
}

spec fn is_position_of(position: Int?, key: SortKey?, keys: [SortKey?]) -> Bool {
  own = key else return position is none
  position is some(number) and number == 1 + number_before(own, keys)
}

fn count_before(key: SortKey, sorted: [SortKey]) -> Int {
  proved require sorted.sorted((a, b) => a < b)
  claim result == sorted.count(other => other < key)

  sorted.partition_point(other => other < key)
}

// Whoever beats someone is ahead of them.
pub proof fn winner_is_ahead(winner: Merit, loser: Merit, merits: [Merit?]) {
  require merits.has(winner), winner.beats(loser)
  claim winner.position_among(merits) < loser.position_among(merits)
}

pub proof fn order_is_ignored(merit: Merit, merits: [Merit?], reordered: [Merit?]) {
  require is_permutation(merits, reordered)
  claim merit.position_among(merits) == merit.position_among(reordered)
}
