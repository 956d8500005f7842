// Lemmas for ranking.stet, and the terms that only its helpers' claims use.
part of ranking

spec fn is_key_of(key: SortKey?, merit: Merit?, points: [Fraction]) -> Bool {
  own = merit else return key is none
  points.has(own.points)
    and key is some((above, tie_breaks))
    and above == number_above(own.points, points)
    and tie_breaks == own.tie_breaks
}

proof fn all_keys_count_alike(keys: [SortKey?], merits: [Merit?], points: [Fraction]) {
  require keys.size == merits.size
  require every at, merit in merits { is_key_of(keys[at], merit, points) }
  claim every at, merit in merits {
    if merit is some(own) and keys[at] is some(key) {
      1 + number_before(key, keys) == own.position_among(merits)
    }
  } by {
    if merit is some(own) and keys[at] is some(key) {
      keys_count_alike(key, own, keys, merits, points)
    }
  }
}

proof fn keys_count_alike(
  key: SortKey,
  merit: Merit,
  keys: [SortKey?],
  merits: [Merit?],
  points: [Fraction],
) {
  require is_key_of(key, merit, points), keys.size == merits.size
  require every at, other in merits { is_key_of(keys[at], other, points) }
  claim 1 + number_before(key, keys) == merit.position_among(merits)

  if merits.size > 0 {
    last = merits.size - 1
    keys_count_alike(key, merit, keys[..last], merits[..last], points)
    if merits[last] is some(rival) {
      sorting.counts_keep_order(rival.points, merit.points, points)
    }
  }
}

spec fn number_before(key: SortKey, keys: [SortKey?]) -> Int {
  keys.count(other => other is some(rival) and rival < key)
}

proof fn sorting_keeps_count(key: SortKey, keys: [SortKey?], sorted: [SortKey]) {
  require is_permutation(sorted, keys.filter_map(other => other))
  claim sorted.count(other => other < key) == number_before(key, keys)

  gaps_are_not_counted(key, keys)
}

proof fn gaps_are_not_counted(key: SortKey, keys: [SortKey?]) {
  claim keys.filter_map(other => other).count(other => other < key) == number_before(key, keys)
}

spec fn is_position_of(position: Int?, key: SortKey?, keys: [SortKey?]) -> Bool {
  own = key else return position is none
  position is some(number) and number == 1 + number_before(own, keys)
}
