# Notes

## Open questions about the spec
None.

## Rules that must always hold
1. Exactly the stated number of highest and lowest marks are dropped, even when judges tie, and
   every other mark counts equally.
2. No part of a point is gained or lost in the arithmetic.
3. A value is rounded only at a step that the rulebook names, to hundredths, and in the way that it
   says, for exact halves and negative values too.
4. An item's score is its trimmed mean times its multiplier, plus any base value, and a total counts
   each of the competitor's items once.
5. A panel with no marks left to average gets an explanation and no score, and nobody gets a total
   that leaves an item out.
6. The number that's printed is the number that was worked out.
7. A line that can't be understood is reported with its file and line, and never skipped or guessed
   at.
8. Nobody is scored from a file that has a mark, or a count of entries, that its rulebook rules out.
9. Those checks only refuse. A file that passes them is scored from its marks alone, as it would be
   without them, and a dash never counts as a mark.
10. The standings list everyone exactly once.
11. Among the placed who skated the same segments, a higher exact sum always has a better place, and
    reordering competitors in the files never changes a place.
12. Each segment's score in the standings is the total that its breakdown gives.
13. Whoever is cut keeps that place and sum for good, and isn't scored in a later segment.
14. Each deduction comes off its own competitor's total exactly once.
15. A deduction never changes an item's score or a subtotal.
16. Spellings of a name that match by README.md's rule are one competitor everywhere: listed once in
    a file, given one row, and cut for good.
17. An element, deduction or competitor line that's joined to a competitor's name is never scored as
    part of that name.

## Other rules that a user would notice
- A panel has too few marks when none would be left after trimming. One remaining mark is its own
  mean.
- A short panel, or a component with no line, costs that competitor the total, and nobody else.
  That's so with `judges` too: a component with no line isn't refused, but a line with no entries
  is.
- Breakdowns are printed in the order of the marks file, with no ranking.
- An element may be marked any number of times for one competitor, and each counts. A component may
  be marked only once.
- Without `judges`, panels may differ in size from one item to the next. The same numbers of marks
  are dropped from each, however many judges gave none.
- `judges` is written like a `drop` count, so `5.0` is refused, as is a count too large for any line
  to meet. It may be too small to leave a mark after trimming, and then nothing has a score.
- Multipliers and base values have no range, and may be negative. So may marks, unless the rulebook
  gives their kind a range.
- A range's upper end needn't be on a step, but then it can't be given as a mark.
- A competitor with no items at all gets no total, rather than 0.00, even if they have deductions.
- A deduction's name is printed as its own line spells it, with one space between its words. It
  can't contain a colon or be wholly invisible. It may be an item's name, and has nothing to do with
  that item.
- Anything between a deduction's colon and a digit, even an invisible character, keeps the two from
  being refused as a time. Only `:` is a colon, there and in a competitor's name.
- A competitor can't be listed twice, even in different case or spacing. An item's name has to match
  the rulebook's in case, and can't contain a colon.
- Names that differ only in invisible characters, such as a zero-width space, or in how an accent is
  stored, are the same name. An item is printed as the rulebook spells it. Letters from different
  alphabets stay different, even if they look alike.
- In a competitor's name, a Greek breathing or length mark is ignored like an accent, and an iota
  subscript counts as an iota, as it's written in capitals. An i with another accent, such as `î`,
  isn't a plain i.
- A rulebook can't state the same thing twice, even if the two lines agree.
- There's no mode called `half-up`, since people disagree about where it takes a negative value.
- A `#` starts a comment only at the start of a line.
- A line ends with LF, CR or both. One that has another kind of line break inside it, such as U+2028
  or a form feed, is refused, even if it's a comment.
- A file needn't end with a line break. So if it ends in a comment and another file is joined to it,
  that file's first line joins the comment.
- Invisible characters at the start of a line are skipped, so files with byte-order marks can be
  joined. Elsewhere, outside a name or a comment, one is refused, and the message gives its code.
- Only the first mistake in the files is reported, in the order of the command line. A cut
  competitor's line is a mistake like any other. A line of marks is checked from left to right, and
  its entries are counted last.
- A breakdown lists elements before components, each in the order of the marks file. Missing
  components come last, in the rulebook's order.
- Control characters in a name are printed as U+FFFD. In a table, the invisible direction marks,
  such as U+200E, are left out.
- `advance` is written like `judges`, so `4.0` is refused, but it may be of any size.
- Someone who loses a tie-break at the line is cut, and so gives the winner no `tie-break` note,
  even after the last segment.
- A competitor with no place isn't cut, so they may skate every later segment. Their ranks there
  push others' ranks down, but never change anyone's place.
- If several marks files are each named twice, the refusal names the one that's repeated first.
- Every marks file needs a competitor, so a segment that nobody has skated yet can't be given.
