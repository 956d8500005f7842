# Notes

## Open questions about the spec
- **How few marks are too few?** We take it to mean that none would be left after trimming. One
  remaining mark is its own mean.
- **How far does "no score" reach?** We give no score to that item, and no total to its competitor,
  since a total that leaves an item out could pass for a real one. Everything else is still scored.
- **What if a competitor has no line for one of the rulebook's components?** We treat it as a panel
  that gave no marks, so that competitor gets no total. Elements differ from one competitor to the
  next, so a missing element can't be noticed.
- **Should competitors be ranked?** The spec asks only for breakdowns and totals, and gives no rule
  for ties, so they're printed in the order of the marks file.
- **Should a rulebook state the number of judges and the range of a mark?** Today it can't, so `85`
  for `8.5`, a mark that's left out or an element's line that's pasted twice is scored with no
  warning. Stating them would catch most such slips, but a panel with an absent judge would need a
  way to say so.
- **Is `7 1/2` one mark or two?** We read two, 7 and 1/2, since any space separates marks. A scorer
  who means seven and a half gets a wrong score with no warning. We could refuse a fraction below 1
  after a whole number, but that would refuse some real pairs of marks too.
- **Should a file have to end with a line break?** Today it needn't, since some editors add none. So
  a file that's cut short in its last line is scored as it stands, with `10` read as `1`. And if it
  ends in a comment and another file is joined to it, that file's first line joins the comment.

## Rules that must always hold
1. Exactly the stated number of highest and lowest marks are dropped, even when judges tie, and
   every other mark counts equally.
2. No part of a point is gained or lost in the arithmetic.
3. A value is rounded only at a step that the rulebook names, to hundredths, and in the way that it
   says, for exact halves and negative values too.
4. An item's score is its trimmed mean times its multiplier, plus any base value, and a total counts
   each of the competitor's items once.
5. A panel with no marks left to average gets an explanation and no score, and nobody gets a total
   that leaves an item out.
6. The number that's printed is the number that was worked out.
7. A line that can't be understood is reported with its file and line, and never skipped or guessed
   at.

## Other rules that a user would notice
- An element may be marked any number of times for one competitor, and each counts. A component may
  be marked only once.
- Panels may differ in size from one item to the next. The same numbers of marks are dropped from
  each.
- Marks, multipliers and base values have no range, and may be negative.
- A competitor with no items at all gets no total, rather than 0.00.
- A competitor can't be listed twice, even in different case or spacing. An item's name has to match
  the rulebook's in case, and can't contain a colon.
- Names that differ only in invisible characters, such as a zero-width space, or in how an accent is
  stored, are the same name. An item is printed as the rulebook spells it. Letters from different
  alphabets stay different, even if they look alike.
- A rulebook can't state the same thing twice, even if the two lines agree.
- There's no mode called `half-up`, since people disagree about where it takes a negative value.
- A `#` starts a comment only at the start of a line.
- A line ends with LF, CR or both. One that has another kind of line break inside it, such as U+2028
  or a form feed, is refused, even if it's a comment.
- Invisible characters at the start of a line are skipped, so files with byte-order marks can be
  joined. Elsewhere, outside a name or a comment, one is refused, and the message gives its code.
- Only the first mistake in the files is reported.
- A breakdown lists elements before components, each in the order of the marks file. Missing
  components come last, in the rulebook's order.
- Control characters in a name are printed as U+FFFD.
