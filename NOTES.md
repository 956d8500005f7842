# Notes

## Rules that must always hold
1. Exactly the stated number of highest and lowest marks are dropped, even when judges tie. Every
   other mark counts equally, and a dash never counts as a mark.
2. An item's score is its trimmed mean times its multiplier, plus any base value. A total adds each
   of the competitor's own items once, and takes off each of their own deductions once. A deduction
   never changes an item's score or a subtotal.
3. No part of a point is gained or lost, in the arithmetic or in printing, except by rounding at a
   step that the rulebook names. That's to hundredths, and in the way that the rulebook says, for
   exact halves and negative values too.
4. A panel with no marks left to average gets an explanation and no score, and nobody gets a total
   that leaves an item out.
5. A line that can't be understood is reported with its file and line, and never skipped or guessed
   at. A line that's joined to a competitor's name is never scored as part of that name.
6. Nobody is scored from a file that has a mark, or a count of entries, that its rulebook rules out.
   Those checks only refuse, and never change a score.
7. Spellings that match by [README.md's rule for names](README.md#names) are one competitor
   everywhere: in a file, across segments and after a cut.
8. The standings list everyone exactly once, and each segment's score there is the total that its
   breakdown gives.
9. Among the placed who skated the same segments, a higher exact sum always has a better place, and
   reordering competitors in the files never changes a place.
10. Whoever is cut keeps that place and sum for good, and isn't scored in a later segment.

## Other rules that a user would notice

### Lines and mistakes
- A line ends with LF, CR or both. One that has another kind of line break inside it, such as U+2028
  or a form feed, is refused, even if it's a comment.
- A `#` later in a line doesn't start a comment.
- Invisible characters at the start of a line are skipped, so files with byte-order marks can be
  joined. Elsewhere, outside a name or a comment, one is refused, and the message gives its code.
- Only `:` is a colon. Anything between a deduction's colon and a digit, even an invisible
  character, keeps the two from being refused as a time.
- Only the first mistake in the files is reported, in the order of the command line, and a cut
  competitor's line is a mistake like any other. A line of marks is checked from left to right, and
  its entries are counted last.
- If several marks files are each named twice, the refusal names the one that's repeated first.

### The rulebook
- A rulebook can't state the same thing twice, even if the two lines agree.
- `drop`, `judges` and `advance` take a whole number with no decimal point, so `5.0` is refused. A
  `drop` or `judges` count that's too large for any line to meet is refused, but `advance` may be of
  any size.
- `judges` may be too small to leave a mark after trimming, and then nothing has a score.
- Multipliers and base values may be negative. So may marks, unless their range rules that out.
- A range's upper end needn't be on a step, but then it can't be given as a mark.
- There's no mode called `half-up`, since people disagree about where it takes a negative value.

### Marks and totals
- Without `judges`, panels may differ in size from one item to the next. The same numbers of marks
  are dropped from each, however many judges gave none, and one remaining mark is its own mean.
- An element may be marked any number of times for one competitor, and each counts. A component may
  be marked only once.
- A short panel, or a component with no line, costs that competitor the total, and nobody else.
  `judges` refuses a line with no entries, but not a component with no line.
- Every marks file needs a competitor, so a segment that nobody has skated yet can't be given.

### What's printed
- A breakdown lists elements before components, each in the order of the marks file. Missing
  components come last, in the rulebook's order.
- An item's name is printed as the rulebook spells it, and a deduction's as its own line does, with
  one space between its words.
- Control characters in a name are printed as U+FFFD. In a table, the invisible direction marks,
  such as U+200E, are left out.
- A competitor with no place may skate every later segment. Their ranks there push others' ranks
  down, but never change anyone's place.
