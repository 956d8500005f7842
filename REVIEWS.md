# Reviews

Both bugs below are fixed, and the owner has answered all ten questions. A colon in a name (3), one
marks file for two segments (7) and a time in place of an amount (9) are now refused. On the others,
the behavior that's described stands.

## 2027-01-06, after deductions were added
One bug, in matching names. No score, rank, place or cut was wrong for the competitors as read.

### What was tried
- 2,500 random events against a newly written model, with all nine modes at every step, deductions,
  short panels, ties, withdrawals and cuts. Totals, ranks, sums, places and exit codes all agreed.
- Odd deductions (zero, signed, `1 1/2`, `1,5`, no name, a colon or an escape in the name), totals
  just below zero, huge `drop` counts, and names in several alphabets and cases.
- Files that were empty, swapped, doubled, joined, cut short, not UTF-8, or reached by a link or a
  pipe, and the program piped into itself. Output to a full disk, a size limit and a closed stream.
- 100,000 competitors, 1,000,000 marks on a line, 20,000 components, 500 segments and a mark of
  100,000 digits. None took over 4 seconds.

The inputs below use this rulebook, `rules`, with any line that's said to be added:
```
drop lowest: 0
drop highest: 0
element A: multiplier 1
```

### Bug: a Turkish name in capitals counts as another competitor
README.md says that names match across files "whatever their case", and NOTES.md that a competitor
can't be listed twice, "even in different case". Neither holds for a name with `ı` or `İ`, such as
Yılmaz/YILMAZ or Çelik/ÇELİK. Skating's sheets commonly put surnames in capitals.

**Listed twice, with no warning.** Add `advance: 2`, and run `--standings rules marks` on:
```
competitor: Ayşe Yılmaz
element A: 9
competitor: Ayşe YILMAZ
element A: 9
competitor: Bo
element A: 5
```
- Right answer: line 3 is refused as listed twice, with exit 2, as `Ada BERG` is after `Ada Berg`.
- What it did: she takes two first places, Bo is third and `cut after segment 1`, and it exits 0.

**Across segments.** Run `--standings rules short rules free`. In `short`, `Ayşe Yılmaz` has
`element A: 9` and `Bo` has `element A: 5`. `free` is the same, but spells her `Ayşe YILMAZ`.
- Right answer: Ayşe Yılmaz wins with 18.00, Bo is second with 10.00, and it exits 0.
- What it did: Bo wins, she has two rows and no place, and it exits 1.
  ```
  Place  Competitor   Score 1  Rank 1  Score 2  Rank 2     Total  Note
  1      Bo              5.00       2     5.00       2     10.00
  -      Ayşe Yılmaz     9.00       1        -       -  no score  not in segment 2
  -      Ayşe YILMAZ        -       -     9.00       1  no score  not in segment 1
  ```

If she was cut after `short`, `free` isn't refused either, and she's ranked in it.

### For the owner to decide
These aren't counted as bugs, since the documents name or allow them. Each can change a result.
1. **Should a file have to end with a line break?** Without that rule, both of these exit 0:
   - Ada's file (`element A: 5`) ends in `# end`, and Bo's (`element A: 7`, `deduction Fall: 1`) is
     joined to it. Bo vanishes, and Ada gets his element and his fall, for 11.00. A rulebook with a
     component catches this, if both have a line for it.
   - A last line of `deduction Fall: 1.5` that's cut to `deduction Fall: 1` turns Ada's second place
     (8.50 to 9.00) into a shared first. No `range` or `step` can catch that in a deduction.
2. **Should a rulebook be able to limit the number of elements?** A doubled `element A: 5` line
   takes Ada past Bo's 9.00 to win, with exit 0. A lost deduction line goes unnoticed too.
3. **Should a competitor's name be allowed a colon?** When a line break is lost,
   `competitor: Ada deduction Fall: 1` is all taken as her name. The fall isn't taken off, and it
   exits 0. Only the odd name in the output shows it.
4. **Should names that only look alike be one, or be refused?** `Ada` and `Аda`, with a Cyrillic А,
   take two places and push Bo past the cut, with exit 0. `O'Neil` in one segment and `O’Neil` in
   the next are two people with no place, with exit 1.
5. **Should a cut be made while someone has no total?** With `advance: 1`, Ada's panel is short and
   Bo goes on. Ada may skate the next segment too, so two do, and she takes its first rank though
   she can never be placed. It exits 1, and her row says why.

## 2027-01-06, a second look at the same code
One more bug in matching names, and none in reading, scoring or ranking. The Turkish bug is still
there, and the five questions above are still open.

### What was tried
This review used the release build, and looked where the one above didn't.
- 29,826 files with one slip each, against a reader newly written from README.md and NOTES.md: a
  character added, lost, changed or swapped, a line moved, doubled or lost, or the file cut short at
  any point. Every total, exit code and refused line agreed.
- 5,000 competitors whose numbers sit at the edges of machine words or share huge factors, since the
  proofs take the big-number library as given. Every total and place agreed with Python's fractions.
- Every letter of Unicode 14 in a name, against its capital, small and decomposed forms. By the
  default rules only `ı` failed, but Greek has a rule of its own. Also right-to-left names.
- Options in odd places, odd file names, one file given twice, and a full or closed standard error.
- A rulebook of 5,000 elements, 200,000 elements or 500,000 deductions for one competitor, 10,000
  different denominators, and 100,000 competitors tied through 5 segments. None took over 6 seconds.
  2,000 segments of 500 competitors took 33, but no event has so many.

The inputs below use the same `rules` as above.

### Bug: a Greek name in capitals counts as another competitor
README.md says that names match across files "whatever their case", and NOTES.md that a competitor
can't be listed twice, "even in different case". Greek leaves its stress accent off a word in
capitals, so `Παππάς` becomes `ΠΑΠΠΑΣ`, as ICU's Greek upper-casing confirms. Only `ΠΑΠΠΆΣ`, which
isn't how it's written, matches. Nearly every Greek name has that accent. This does the same harm as
the Turkish bug, but mending `ı` and `İ` alone would leave it.

**Listed twice, with no warning.** Add `advance: 2`, and run `--standings rules marks` on:
```
competitor: Νίκος Παππάς
element A: 9
competitor: Νίκος ΠΑΠΠΑΣ
element A: 9
competitor: Bo
element A: 5
```
- Right answer: line 3 is refused as listed twice, with exit 2.
- What it did: he takes two first places, Bo is third and `cut after segment 1`, and it exits 0.

**Across segments.** Run `--standings rules short rules free`. In `short`, `Νίκος Παππάς` has
`element A: 9` and `Bo` has `element A: 5`. `free` is the same, but spells him `Νίκος ΠΑΠΠΑΣ`.
- Right answer: Νίκος Παππάς wins with 18.00, Bo is second with 10.00, and it exits 0.
- What it did: Bo wins, he has two rows and no place, and it exits 1.

### For the owner to decide
These aren't counted as bugs, since each follows the documents. All exit 0.

6. **Should a Hebrew or Arabic name be kept from turning its row around?** The row is printed in the
   right order, but a viewer that lays out right-to-left text draws the numbers after the name
   backward, under the wrong headings. This is how FriBidi lays out `שרה`, shown here as XXX, who
   scored 9 and then 20. No real terminal was tried.
   ```
   Place  Competitor  Score 1  Rank 1  Score 2  Rank 2  Total  Note
   1      29.00  2       20.00    1       9.00            XXX
   2      Bo             5.00       2    21.00       1  26.00
   ```
   An item with such a name turns its row of a breakdown around too. The scorer can't mend it by
   typing U+200E after the name, since tables leave that out.
7. **Should one marks file be allowed as two segments?** Ada has 9 and then 10, and Bo 5 and then
   20, so Bo wins. `--standings rules short rules short`, a slip for `free`, makes Ada the winner.
8. **Should a competitor with no element lines get a total?** With `component S: multiplier 1`
   added, Bo has only `component S: 9`, as if his elements hadn't been typed in yet. He gets 9.00
   and is placed behind Ada's 10.00, with no note. A missing component costs the total instead.
9. **Should a rulebook be able to limit a deduction?** `deduction Fall at 2:15`, with its amount
   forgotten, takes 15 points off for `Fall at 2`. Ada drops from 9.00 to -6.00, behind Bo's 5.00.
   The breakdown shows the odd line, but the standings don't.
10. **Should README.md warn against commenting out only a `competitor` line?** If Cy withdraws and
    his line becomes `# competitor: Cy`, his `element A: 6` goes to Ada above him, whose 5.00 becomes
    11.00 and beats Bo's 9.00. As in question 1, a component that both have a line for catches it.
