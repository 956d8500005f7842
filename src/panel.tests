import ./helpers { ratio }

fn whole(marks: [Int]) -> List<Fraction> { marks.map(mark => ratio(mark, 1)) }

fn mean_of(marks: [Int], lowest: Size, highest: Size) -> Fraction? {
  Trim { lowest, highest }.apply(whole(marks)).map(panel => panel.mean())
}

expect mean_of([2, 5, -3, 3, 2], lowest: 1, highest: 1) == ratio(7, 3)
expect mean_of([2, 5, -3, 3, 2], lowest: 0, highest: 2) == ratio(1, 3)
expect mean_of([2, 5, -3, 3, 2], lowest: 0, highest: 0) == ratio(9, 5)
expect mean_of([4, 4, 4], lowest: 1, highest: 1) == ratio(4, 1)
expect mean_of([1, 2], lowest: 1, highest: 1) is none
expect mean_of([1], lowest: 0, highest: 3) is none
expect mean_of([], lowest: 0, highest: 0) is none

test "only the stated number of tied extremes are dropped" {
  expect Trim { lowest: 1, highest: 1 }.apply(whole([5, 1, 5, 1, 5]))
    == Panel { lowest: whole([1]), kept: whole([1, 5, 5]), highest: whole([5]) }
}

test "one wild judge can't pull the mean outside the other judges' marks" (
  first: i8,
  second: i8,
  rest: List<i8>,
  wild: Int,
) {
  others = [Int(first), Int(second)] + rest.map(mark => Int(mark))
  mean = mean_of([wild] + others, lowest: 1, highest: 1) else panic("there are three marks")
  expect whole(others).any(mark => not mean.is_below(mark))
  expect whole(others).any(mark => not mark.is_below(mean))
}
