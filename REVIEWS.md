# Reviews

## 2027-01-09, at 1890a94
Two small bugs. Neither is in how figures become observations.

### What was tried
All on the built program.
- 48,000 random sheets under 31,000 rulings, against a separate model that tries every history. They had
  trays of 10 to 200 seeds, parts of parts, rounded percentages and shuffled rows. Every status,
  observation, reading and ruling's finding agreed.
- 5,000 damaged copies of sample/, and its three main tables cut short at every byte. There was no panic,
  and no cut gave a wrong observation.
- Odd dates, figures and names, byte-order marks, other line ends and encodings, stray quotes and repeated rows.
- Linked input, an output that exists or is inside the input, and four runs at once into one folder. Nothing
  was overwritten or half written. A table that's a link out of the input folder stops the run with exit 2.
- Half a million each of sheets, trays, parts, retests in a circle and rulings, and a billion seeds. The
  slowest run took 11 seconds and 2 GB.

### Bugs
**1. A Turkish name in capitals is taken for another analyst, so a contradicted ruling is applied.**

    sheet,lot,analyst,sown_on,healthy_percent,abnormal_percent,dead_percent,ungerminated_percent,retest_of
    A,Rye,Yıldız,2026-03-02,,,,,
    B,Rye,YILDIZ,2026-03-02,,,,,

    sheet,tray,seeds,ungerminated,divided_from
    A,1,100,,
    B,1,100,,

    sheet,tray,date,healthy,abnormal,dead
    A,1,day 4,30,,
    A,1,day 7,70,,
    B,1,day 4,60,,
    B,1,day 7,100,,

    ruling,sheet,analyst,from,to,wrote,leftovers
    R1,,Yıldız,,,new,

- Right answer: `R1,contradicted,2,0`, with A ambiguous, one row in analysts.csv and exit 1, as for Ann and
  ANN. YILDIZ is Yıldız in capitals, and B can only be running totals. README.md says that analysts' names
  may be in any case, and NOTES.md that names which differ only in case are one analyst's.
- What it did: `R1,applied,1,1`, with A converted as 30 and then 70, two rows in analysts.csv and exit 0.
  A ruling for ipek likewise misses İpek. É, ß and Greek letters are matched.

**2. A summary that can't be printed doesn't give exit 101 if there's something to look at.**
- Input: `tmp/main sample tmp/converted >/dev/full`.
- Right answer: exit 101. README.md gives that code, with no exception, if the summary can't be printed.
- What it did: exit 1, with no message. It gives 101 and a message only where the code would have been 0.
  The output folder is whole, so only the summary is lost.

### For the owner to decide
Each of these was seen, and could hurt a user. All but the second are named in README.md or NOTES.md.
The trays have 100 seeds, and the sheets have no final result.
1. **`unusable` doesn't write off a sheet whose figures happen to convert.** A torn sheet keeps only its
   last running total, `day 10,100`, and has its own `unusable` ruling. It's converted, as 100 new seedlings
   on day 10, with exit 0 and `0 to look at`. The ticket writes off every covered sheet, but rule 10 forbids
   it. This is NOTES.md's open question. If the sheet stays converted, should it at least be one to look at?
2. **Ditto marks in a column that's ignored hide a row.** In a hand-typed table, a lone `"` on two lines
   running is, by CSV's rules, one quoted cell, and the second row disappears into it. Running totals of 60,
   80, 90 and 100, with dittos in a `note` column beside 80 and 90, gave 60, 20 and 20, with exit 0. In
   certificates.csv, a certificate that differs went unchecked, with exit 0. Should a line break in a cell
   be refused, or reported?
3. **A sheet that mixes conventions can be converted wrongly.** Beside a tray with new counts of 60 and 40,
   running totals of 30 and 70 became new counts too, with exit 0.
4. **A wrong ruling, or a lost line under `ungerminated`, converts a sheet wrongly.** With only `day 4,30`
   left, a tray got 70 ungerminated seeds, with exit 0. The only sign is `settled` in ruled_sheets.csv.
5. **Certificates under another name are neither kept nor checked.** One that differs, in certs.csv, or in
   certificates2.csv beside certificates.csv, gave exit 0.
6. **Writing off can leave a run at exit 1.** An original with a blank lot has a good retest of Rye, and a
   written-off one of Oat. The good retest is still rejected, and has no link. And an analyst's `unusable`
   ruling with no dates misses a sheet whose sowing date is unreadable, as a wet sheet's may be.

## 2027-01-09, at 47b9170
A second review of the same code, which looked where the first didn't. One small bug, which holds a good
sheet back. The first review's bugs and gaps aren't repeated here.

### What was tried
All on the built program.
- 20,000 random sheets, mostly with trays of 201 to 500 seeds, where a whole percentage can mean several
  counts. A separate model, in exact fractions, agreed on every status, reading, observation and total, and
  on analysts.csv and 20,000 certificates. Those trays weren't divided, and there were no rulings.
- In those sheets, ids, labels and names with commas, quotes, line breaks and NULs, shuffled columns, and
  counts across leap days and new years. Another CSV reader got them all back, and certificates.csv was exact.
- By hand: zeros and dashes in divided trays, rulings beside other rulings and faulty retests, spellings of
  one name, and line numbers after blank lines and quoted line breaks.
- rulings.csv and certificates.csv cut short at every byte. No cut gave a wrong observation. A cut at the
  end of a line isn't noticed.
- 24 runs killed or interrupted while writing, and one that couldn't write a byte. None left an output
  folder. A killed run leaves a hidden .partial-tree-of-NAME beside it, which the next run removes.
- Odd folder names, `..` through a link, rulings.csv as a link, a closed stdout, and the output as input.
- 300,000 sheets with mistakes, three million counts of one tray, a million certificates, and cells of
  20 MB. None took more than 3 seconds.

### Bugs
**1. A divided tray that notes 0 seeds left gets its sheet rejected.**

    sheet,lot,analyst,sown_on,healthy_percent,abnormal_percent,dead_percent,ungerminated_percent,retest_of
    A,Rye,Ann,2026-03-02,89,5,6,0,

    sheet,tray,seeds,ungerminated,divided_from
    A,1,100,0,
    A,1a,50,0,1
    A,1b,50,0,1

    sheet,tray,date,healthy,abnormal,dead
    A,1a,day 7,45,2,3
    A,1b,day 7,44,3,3

- Right answer: converted, as 89 healthy, 5 abnormal and 6 dead, with exit 0, as it is when tray 1's 0 is a
  blank. README.md says to copy figures as they were written, and that `ungerminated` is what was left at
  the end. By NOTES.md, all of a divided tray's uncounted seeds went to its parts, so 0 is true. Neither
  page has a rule against writing it, and every seed is accounted for.
- What it did: exit 1, with A in rejected.csv because `tray 1 was divided, so only its parts can have seeds
  left`, though the sheet says that it has none. `0%` does the same, and a ruling doesn't rescue it.

### For the owner to decide
Each of these was seen, and could hurt a user. Unless it says otherwise, a sheet has one tray of 100 seeds
and no final result. In the first three, Ann's ruling says `new`, and her sheet A has 30 and then 70. Her
sheet B can only be running totals, so it would contradict the ruling and keep A ambiguous. In each case it
doesn't, and A is converted as 30 and then 70.
1. **A ruling that's only about leftovers hides a contradiction.** B has 60 and then 90. Give it a ruling of
   its own, with `ungerminated` and a blank `wrote`, and Ann's goes from `contradicted` to `applied`, with
   exit 0. B is converted as running totals in that same run. NOTES.md has this rule. Should a sheet whose
   own ruling says nothing of conventions still count against its analyst's?
2. **A name that's typed another way hides a contradiction.** B has 60 and then 100. The ruling and A have
   `O'Neil`, and B has `O’Neil`, with a word processor's apostrophe. The exit code is 0, and the only sign
   is two rows in analysts.csv. A doubled or no-break space in `Ann Lee` does the same. The other way round,
   Weiß and Weiss are taken for one analyst, so a ruling for one settles the other's sheets, with exit 0.
3. **A mistake that isn't in the figures hides a contradiction.** B has 60 and then 100, and is a retest of
   A with its lot typed as `rye` for `Rye`. B is rejected, with exit 1, but the ruling has `0 to look at`.
   Mending the lot makes A ambiguous again, perhaps after it's been loaded. NOTES.md has this rule.
4. **analysts.csv can say `new counts` of someone who wrote both.** One sheet has 60 and then 40, and
   another 60 and then 90. The second fits only running totals, and can contradict a ruling. But it's
   rejected for its leftovers, so it's counted as undecided: `Ann,new counts,0,1,1`. That stays so when a
   ruling gets it converted, and conventions.csv lists it as running totals. No page gives this rule.
5. **A certificate that can't be right can agree.** For 353, 21 and 26 of 400 seeds, a certificate of 89, 6,
   7 and 0 `agrees`, with exit 0. NOTES.md allows rounding either way so that figures add up to 100, but
   these add up to 102. One certificate id on two different sheets isn't reported either.
6. **A mistyped year of sowing isn't noticed if the counts have day numbers.** With `day 4`, sowings on
   2062-03-02 and 0226-03-02 gave observations in 2062 and 0226, with exit 0. Should a sowing in the
   future, or before some first year, get its sheet rejected?
