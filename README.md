# panelscore

panelscore is a terminal command for the scorer of a judged sport, such as figure skating. It turns
the judges' marks into each competitor's breakdown and total.

A panel of judges marks each **element**, such as a jump, and each **component**, which is an
overall quality such as presentation. Both are called **items** here. For each item, panelscore
drops the highest and lowest marks, averages the rest, applies the rulebook's multiplier and adds
any base value. It works in exact fractions, and rounds to hundredths only where the rulebook says
to, since a stray hundredth can change who wins.

It can also add up the **segments** of an event, such as a short program and a free skate, and print
the [standings](#standings). Its arithmetic and its ranking are proved, while parts of reading the
files and printing the results are [only tested](#whats-proved-and-whats-only-tested).

## Scoring a competition

Run every command on this page from the project's top folder. First build the program with
`stet release -o out/panelscore`. Then give it a rulebook and a file of marks:

```
$ out/panelscore examples/rulebook.txt examples/marks.txt
Ada Berg
  Item                Marks (dropped)                Mean  Multiplier          Product  Base             Score
  3Lz                 (1) 2 2 3 (3)                   7/3        0.59  413/300 -> 1.38  5.90              7.28
  2A                  (-3) -2 -1 (-1)               -1.50        0.33  -0.495 -> -0.50  3.30              2.80
  Element subtotal                                                                                       10.08
  Skating skills      (8) 8.25 8.25 8.5 (9)  25/3 -> 8.33        1.67          13.9111        13.9111 -> 13.91
  Component subtotal                                                                                     13.91
  Total: 23.99

Bo Chen
  Item                Marks (dropped)              Mean  Multiplier        Product  Base             Score
  3Lz                 (0) 1 1 2 (2)                 4/3        0.59  59/75 -> 0.79  5.90              6.69
  Element subtotal                                                                                    6.69
  Skating skills      (7) 7 7 7.25 (7.5)  85/12 -> 7.08        1.67        11.8236        11.8236 -> 11.82
  Component subtotal                                                                                 11.82
  Total: 18.51
```

The breakdowns come in the order of the marks file, and aren't ranked. Marks are shown in rising
order, with the dropped ones in parentheses. An arrow shows a value before and after rounding, and a
value whose decimal never ends is shown as a fraction.

If a panel has too few marks to leave one after dropping, its item gets an explanation and no score,
and that competitor gets no total:

```
$ out/panelscore examples/rulebook.txt examples/short-panel.txt
Bo Chen
  Item                Marks (dropped)              Mean  Multiplier  Product  Base             Score
  3Lz                 1 2                                                                   no score
  Element subtotal                                                                          no score
  Skating skills      (7) 7 7 7.25 (7.5)  85/12 -> 7.08        1.67  11.8236        11.8236 -> 11.82
  Component subtotal                                                                           11.82
  No score for element 3Lz: it has 2 marks, and needs 3 to leave one after dropping the 1 lowest and 1 highest.
  Total: no score
panelscore: 1 competitor has no total
```

The program exits with 0 if everyone has a total, 1 if someone has none, 2 for a mistake in the
command line or a file (and then prints no scores), and 3 if the output couldn't be written. If a
pipe's reader stops early, as `head` does, it exits quietly with 141. It can't notice every mistake,
so read about the [slips that get through](#limits-and-slips-that-get-through).

## The files

Both files are UTF-8 text. Blank lines and lines that begin with `#` are skipped. A number is
written like `3`, `-0.25` or `2/3`.

### The rulebook

The rulebook has to say how many marks to drop from each end, even if that's 0. Each item has a
multiplier, and an element may have a base value after it.

```
judges: 5
range element: -5 to 5 step 1
range component: 0 to 10 step 0.25

drop lowest: 1
drop highest: 1

element 3Lz: multiplier 0.59 base 5.90
element 2A: multiplier 0.33 base 3.30
component Skating skills: multiplier 1.67

round element product: half-away-from-zero
round component mean: half-away-from-zero
round component score: half-away-from-zero
```

The `judges` and `range` lines catch typing slips, and change no score. Each is optional, and may be
anywhere in the rulebook, once at most.
- `judges` is a whole number, 1 or more. Every line of marks has to have exactly that many entries.
- A `range` is for the marks of its own kind of item, and includes both ends. A mark outside it is
  refused, even one that would be dropped. It says nothing about means, multipliers, base values or
  scores.
- `step` and its number may be left out. With them, a mark has to be the lower end plus a whole
  number of steps, exactly. The step has to be above zero, and the lower end can't be above the
  upper.

A `round` line names a step, and how to round it. No other step is rounded, not even for printing.

| Step | The value that's rounded |
|-|-|
| `element mean`, `component mean` | an item's trimmed mean |
| `element product`, `component product` | that times the multiplier |
| `element score`, `component score` | that plus any base value |
| `element subtotal`, `component subtotal` | the sum of a competitor's scores of that kind |
| `total` | the sum of both subtotals, less any deductions |

A mode that begins with `half` goes to the nearest hundredth, and says where an exact half goes.

| Mode | 0.121 | 0.125 | 0.135 | -0.125 | -0.129 |
|-|-|-|-|-|-|
| `half-away-from-zero` | 0.12 | 0.13 | 0.14 | -0.13 | -0.13 |
| `half-toward-zero` | 0.12 | 0.12 | 0.13 | -0.12 | -0.13 |
| `half-ceiling` | 0.12 | 0.13 | 0.14 | -0.12 | -0.13 |
| `half-floor` | 0.12 | 0.12 | 0.13 | -0.13 | -0.13 |
| `half-even` | 0.12 | 0.12 | 0.14 | -0.12 | -0.13 |
| `away-from-zero` | 0.13 | 0.13 | 0.14 | -0.13 | -0.13 |
| `toward-zero` | 0.12 | 0.12 | 0.13 | -0.12 | -0.12 |
| `ceiling` | 0.13 | 0.13 | 0.14 | -0.12 | -0.12 |
| `floor` | 0.12 | 0.12 | 0.13 | -0.13 | -0.13 |

### The marks

The marks file lists each competitor, and then their items, named as in the rulebook. Spaces
separate the marks. If a judge gave no mark, write a lone `-` in its place. That's an entry but not
a mark, so it's never dropped, averaged, shown or counted in an explanation. Without `judges`, a
lone `-` is refused, so leave the mark out.

```
# The third judge gave no mark for Ada's 2A.
competitor: Ada Berg
element 3Lz: 2 3 1 3 2
element 2A: -1 -2 - -1 -3
component Skating skills: 8.25 8.5 8 8.25 9

competitor: Bo Chen
element 3Lz: 1 1 0 2 2
component Skating skills: 7 7.25 7.5 7 7
```

`7 1/2` could be one mark or two, so it's refused: write `7.5` or `15/2` for one, and `7 +1/2` for
two. The rule is that a word with a slash, no sign and a value below 1 can't come straight after a
word that's only digits, with or without a sign. So `7 15/2`, `7 -1/2` and `7.0 1/2` are each two
marks.

### Names

Two spellings are the same name if they differ only in their spacing, in invisible characters such
as a zero-width space, or in how an accent is stored. Letters from different alphabets stay
different, even if they look alike. An item's name has to match the rulebook's in every other way,
including case.

Competitors' names also match whatever their case, within a file, across segments and after a cut.
Nobody can be listed twice in one file. A file doesn't give a name's language, so one rule serves
for all:
- `I`, `i`, `İ` and `ı` are one letter, so `Yılmaz` is `YILMAZ`.
- Accents on Greek letters are ignored, including the diaeresis and the breathing and length marks,
  so `Μάιος` is `ΜΑΪΟΣ`. An iota subscript counts as an iota, as it's written in capitals.
- Other accents count, so `Léa` and `Lea` are two people, and `î` isn't a plain i.

No name can be wholly invisible, or contain a colon. In a competitor's name, a colon is how a lost
line break shows, as in `competitor: Ada deduction Fall: 1`.

### Deductions

For points that the referee takes off, write `deduction NAME: AMOUNT` in the marks file, anywhere
among that competitor's items.

```
deduction Fall: 1
deduction Time violation: 0.5
```

- The name is written like an item's, but needs no rulebook entry. It may be repeated, and each line
  counts. If an item has the same name, the deduction has nothing to do with that item.
- The amount is one number above zero, with nothing after it. It isn't a mark, so `judges`, `range`
  and `drop` don't apply to it.
- The colon can't have a digit from 0 to 9 directly on both sides, since `deduction Fall at 2:15`
  could be a time with no amount. `deduction Fall 2: 1` and `deduction Fall:1` are valid.

The total is both subtotals less the deductions, and any `round total` comes after that. It may be
below zero, and it's the total that the standings use. A deduction changes no item's score and no
subtotal, including the one that breaks ties. It isn't an item, so someone with nothing else gets no
total.

A breakdown lists them after its table, in the order of the file, even if there's no total.

```
  Deduction for Fall: -1.00
  Deduction for Time violation: -0.50
  Total: 11.50
```

An amount is never rounded, so one that doesn't fit two decimal places is shown in full, as `-0.125`
or `-1/3`.

## Standings

`panelscore --standings RULEBOOK MARKS [RULEBOOK MARKS]...` prints standings instead of breakdowns.
Each pair of files is a segment, numbered from 1 and scored under its own rulebook. Names match
across files by [the rule above](#names), and are printed as first spelled. In this example, Cy is
cut after the short program, and Eve gets no place because she withdraws before the free skate.

```
$ out/panelscore --standings \
    examples/event/short-rules.txt examples/event/short-marks.txt \
    examples/event/free-rules.txt examples/event/free-marks.txt
Place  Competitor  Score 1  Rank 1  Score 2  Rank 2     Total  Note
1      Bo            12.00       2    21.00       1     33.00  tie-break
2      Ada           13.00       1    20.00       2     33.00  tie-break
3      Di            11.00       3    18.00       3     29.00
5      Cy             9.00       5        -       -      9.00  cut after segment 1
-      Eve           10.00       4        -       -  no score  not in segment 2
panelscore: 1 competitor has no place
```

The short program's rulebook ends with these lines. Each is optional, and may be there once at most.
Without `--standings` they're checked, and change nothing.

```
tie-break: element
advance: 4
```

- A **rank** is within one segment, among everyone who has a total there. The higher total wins. With
  `tie-break: element` or `tie-break: component`, equal totals go to the higher subtotal of that
  kind, after any rounding. With no items of that kind, it's 0.
- A **place** is for the event. The higher sum of segment totals wins. Each total is taken after its
  own rounding, and the sum is never rounded. Equal sums go to the better rank in the last segment,
  then in the one before, and so on.
- Those still level share a rank or a place, and the next are skipped: 1, 2, 2, 4.
- Anyone who's missing from a segment, or has no total in it, gets no place unless they were cut
  earlier. They keep their ranks in other segments.
- `advance: N`, with a whole number from 1, **cuts** everyone whose place after that segment is past
  N, even if it's the last. Those level at the line all go on, and someone with no place isn't cut.
  Whoever is cut keeps that place and sum for good, as Cy does though Eve withdrew, and is refused in
  any later marks file. Later places are decided among the others alone.

Rows go by place, with the unplaced last, and otherwise by first appearance. The note is the first of
these that applies:
1. `cut after segment N`.
2. `not in segment N` or `no total in segment N`, for the earliest such segment.
3. `tie-break`, if someone else who wasn't cut has the same sum and a different place.

Segments may share a rulebook, but a marks file that's named for two of them is refused as a mistake
in the command line, before any file is read.

The program exits with 0 if everyone has a place, and 1 if someone has none. The other exit codes
are as for breakdowns.

## Limits, and slips that get through

The program doesn't refuse any of these, so check for them yourself.

**Lines that are missing or doubled**
- Commenting out only a `competitor` line gives that person's lines to the one above. That's noticed
  only if both have a line for the same component, so comment out all of the person's lines.
- A missing or doubled element line isn't noticed, since skaters do different elements and may
  repeat one. Nor is a missing or doubled deduction.
- Someone with components and no elements gets a total.
- A file needn't end with a line break, so a last line that's cut short is noticed only if it breaks
  a rule: `8.2` for `8.25` may be off the step, but `1` for `10` is scored.
- If a file ends in a comment with no line break, and another file is joined to it, that file's
  first line becomes part of the comment.

**Amounts and files**
- A deduction that's merely too large, such as `15` for `1.5`, is taken off.
- A marks file counts as named twice only if its name is typed exactly alike, so a copy, or another
  path to the same file, is scored as another segment.

**Names**
- `O'Neil` and `O’Neil` are two people, since their apostrophes differ. So are `Ada` and `Аda`,
  whose first letter is Cyrillic.
- `Sıla` and `Sila` are one person.
- A viewer may draw the row of a Hebrew or Arabic name backward, with its numbers under the wrong
  headings, though the row is printed in the right order. That goes for an item's name too.

## What's proved, and what's only tested

In short, once the rules and marks have been read, it's proved that every score, total, rank, place
and cut is worked out exactly as this page says. It's also proved that each number is read and
written with exactly its value.

The work around that is only tested. This includes splitting a file into lines, giving each line to
the right competitor, telling whether two names match, knowing each way of rounding by its name,
laying out the tables and wording the messages. The rest of this section gives the details.

### What's proved

These hold for numbers, panels and competitions of any size. `stet prove --thorough` checks them.

**Reading.** These hold once a file has been split into lines and words.
- A word counts as a number exactly when it's written like `3`, `-0.25` or `+2/3` and doesn't divide
  by zero. It gets exactly the value that's written.
- A line's marks are accepted exactly when all of these hold:
  - Each entry is a number, or a dash if the rulebook has `judges`.
  - Each number is within any range for its kind, and on its step.
  - There's one entry for each judge, if the rulebook has `judges`.
  - No two entries form a pair like `7 1/2`.
- Each of those numbers becomes one mark, and a dash becomes none.
- Multipliers, base values, and the `drop`, `judges`, `range`, `tie-break` and `advance` lines are
  read as they're written. A range that's accepted allows at least one mark.
- A `round` line gives the step and the mode that have the names written on it. That each has the
  right name, so that `floor` rounds down and not up, is only tested.
- Every competitor gets each of the rulebook's components exactly once, and every item gets the
  rulebook's own multiplier and base value. No mark that's out of range or off its step is scored.
- No competitor who's scored has a colon in their name.
- A competitor's `deduction` line is accepted exactly when it has a name, its colon wasn't found
  between digits, and there's just one word after the colon, which is a number above zero. It gives
  that name and that amount.

**Scoring.** These hold for the rules and marks that were read.
- Exactly the stated numbers of marks are dropped, even when judges tie, and they're the lowest and
  the highest. The mean is the exact average of all the rest. Before any rounding, it lies within
  the range of the marks that were kept.
- An item's score is its mean times its multiplier, plus any base value. A total adds up each of the
  competitor's items once. Nothing is lost in the arithmetic, and every fraction is in lowest terms.
- Each of a competitor's deductions comes off their total once, before it's rounded. Deductions
  always lower the unrounded total, and never change an item's score, a subtotal or whether there's
  a total.
- A value is rounded at the steps that the rulebook names, in the mode that it names, and nowhere
  else. One rounding never puts a lower value above a higher one.
- An item has no score exactly when no mark would be left to average. A competitor has a total
  exactly when they have at least one item, and every item has a score. So no total leaves out one
  of the rulebook's components.

**Standings.** These also hold for the rules and marks that were read.
- No event is loaded from a command line that has the same name for two segments' marks files, and
  no other is refused for that reason.
- A segment's score is the total that's worked out for that competitor's breakdown. A rank is one
  more than the number who have a higher total there, or an equal one and a higher tie-break
  subtotal.
- The event lists just those who are in its segments, each once.
- A sum is exactly that of the competitor's totals. They have a sum and a place exactly when they
  have a total in every segment, up to any cut.
- After each segment, a place is one more than the number still in the event who have a higher sum,
  or an equal one and a better rank in the last segment where their ranks differ. Among the placed
  who skated the same segments, a higher sum always has a better place.
- A competitor is cut exactly when their place is past a segment's `advance`. Nothing about them
  changes after that, and no later marks file that lists them is scored.

**Printing.** These hold for the results that were worked out.
- A number is written with exactly its value, and reads back the same. The preview after a total
  such as `7/3 (2.3333...)` is its first four places.
- Each cell of a breakdown's table holds the number that belongs under its heading. It has an arrow
  exactly when rounding changed that number.
- A breakdown begins with its competitor's name. It ends with a line for each deduction, in order
  and with its name and exact amount, an explanation for each item that has no score, and then the
  total.
- Unless output is lost, each competitor's breakdown is printed once, in order. The exit code is
  then 0 if everyone has a total, and 1 if not.
- The standings' table has one row for each competitor, by place, with the unplaced last. Its cells
  hold that competitor's place, name, score and rank in each segment, and sum. Once it's printed,
  the exit code is 0 if everyone has a place, and 1 if not.
- If writing the scores, the standings or the help fails, the exit code is 3, unless a closed pipe
  has already ended the program.

The proofs take the claims of Stet's standard and big-number libraries as given. They don't rule out
a crash, such as running out of memory. That no divisor is zero, and that indexes and machine
integers stay in range, is checked at run time wherever the compiler can't prove it.

### What's only tested

`stet test --thorough --scripts` runs the tests, which are all that checks these jobs:
- Splitting the files into lines and words, and filing each line under the right competitor, item or
  step. So it's only tested that no competitor is left out, that no line of marks or deduction is
  lost, doubled or given to someone else on the way in, and that every line's entries are counted.
- Finding that a name is blank, or that a colon is between digits.
- Gathering the rulebook's lines into one set of rules, accepting every valid file, and reporting a
  mistake with its file and line. What a refusal says is only tested too.
- Telling whether two names are the same, which the proofs about the standings rely on.
- That a table's cells are printed and lined up, and what an explanation says, including its
  numbers.
- That each pair of files becomes one segment, in order, and that a repeated marks file is refused
  before any file is read.
- The standings' headings and notes, and the order of rows that are level or unplaced.
- That reordering the competitors in the files changes no place, and that nobody who went on is
  placed behind someone who was cut.
- Which way a number is written: as a decimal if it ends, and with at least two places for a score
  or a deduction.
- The other exit codes.

Each module's tests are beside it in src/, and those in src/end_to_end/ run the whole command.

test/model.py compares every word of each breakdown's rows and total with a separate model's, on
random competitions and very large ones. Its numbers include long decimals, ones that are a hair
from a tie or an exact half, and ones with thousands of digits. It also makes slips in the marks
and the deductions, and checks which of them are refused, and at which line.

test/standings.py does the same for the standings, on random events that are full of ties, cuts,
withdrawals and names in capitals. It takes its totals from the breakdowns, and runs each event
again with the competitors shuffled. It also runs events with 20,000 competitors and with 500
segments.
