# Reviews

## 2027-01-06, after deductions were added
One bug, in matching names. No score, rank, place or cut was wrong for the competitors as read.

### What was tried
- 2,500 random events against a newly written model, with all nine modes at every step, deductions,
  short panels, ties, withdrawals and cuts. Totals, ranks, sums, places and exit codes all agreed.
- Odd deductions (zero, signed, `1 1/2`, `1,5`, no name, a colon or an escape in the name), totals
  just below zero, huge `drop` counts, and names in several alphabets and cases.
- Files that were empty, swapped, doubled, joined, cut short, not UTF-8, or reached by a link or a
  pipe, and the program piped into itself. Output to a full disk, a size limit and a closed stream.
- 100,000 competitors, 1,000,000 marks on a line, 20,000 components, 500 segments and a mark of
  100,000 digits. None took over 4 seconds.

The inputs below use this rulebook, `rules`, with any line that's said to be added:
```
drop lowest: 0
drop highest: 0
element A: multiplier 1
```

### Bug: a Turkish name in capitals counts as another competitor
README.md says that names match across files "whatever their case", and NOTES.md that a competitor
can't be listed twice, "even in different case". Neither holds for a name with `ı` or `İ`, such as
Yılmaz/YILMAZ or Çelik/ÇELİK. Skating's sheets commonly put surnames in capitals.

**Listed twice, with no warning.** Add `advance: 2`, and run `--standings rules marks` on:
```
competitor: Ayşe Yılmaz
element A: 9
competitor: Ayşe YILMAZ
element A: 9
competitor: Bo
element A: 5
```
- Right answer: line 3 is refused as listed twice, with exit 2, as `Ada BERG` is after `Ada Berg`.
- What it did: she takes two first places, Bo is third and `cut after segment 1`, and it exits 0.

**Across segments.** Run `--standings rules short rules free`. In `short`, `Ayşe Yılmaz` has
`element A: 9` and `Bo` has `element A: 5`. `free` is the same, but spells her `Ayşe YILMAZ`.
- Right answer: Ayşe Yılmaz wins with 18.00, Bo is second with 10.00, and it exits 0.
- What it did: Bo wins, she has two rows and no place, and it exits 1.
  ```
  Place  Competitor   Score 1  Rank 1  Score 2  Rank 2     Total  Note
  1      Bo              5.00       2     5.00       2     10.00
  -      Ayşe Yılmaz     9.00       1        -       -  no score  not in segment 2
  -      Ayşe YILMAZ        -       -     9.00       1  no score  not in segment 1
  ```

If she was cut after `short`, `free` isn't refused either, and she's ranked in it.

### For the owner to decide
These aren't counted as bugs, since the documents name or allow them. Each can change a result.
1. **Should a file have to end with a line break?** Without that rule, both of these exit 0:
   - Ada's file (`element A: 5`) ends in `# end`, and Bo's (`element A: 7`, `deduction Fall: 1`) is
     joined to it. Bo vanishes, and Ada gets his element and his fall, for 11.00. A rulebook with a
     component catches this, if both have a line for it.
   - A last line of `deduction Fall: 1.5` that's cut to `deduction Fall: 1` turns Ada's second place
     (8.50 to 9.00) into a shared first. No `range` or `step` can catch that in a deduction.
2. **Should a rulebook be able to limit the number of elements?** A doubled `element A: 5` line
   takes Ada past Bo's 9.00 to win, with exit 0. A lost deduction line goes unnoticed too.
3. **Should a competitor's name be allowed a colon?** When a line break is lost,
   `competitor: Ada deduction Fall: 1` is all taken as her name. The fall isn't taken off, and it
   exits 0. Only the odd name in the output shows it.
4. **Should names that only look alike be one, or be refused?** `Ada` and `Аda`, with a Cyrillic А,
   take two places and push Bo past the cut, with exit 0. `O'Neil` in one segment and `O’Neil` in
   the next are two people with no place, with exit 1.
5. **Should a cut be made while someone has no total?** With `advance: 1`, Ada's panel is short and
   Bo goes on. Ada may skate the next segment too, so two do, and she takes its first rank though
   she can never be placed. It exits 1, and her row says why.
