# Reviews

## 2027-01-09, at 1890a94
Two small bugs. Neither is in how figures become observations.

### What was tried
All on the built program.
- 48,000 random sheets under 31,000 rulings, against a separate model that tries every history. They had
  trays of 10 to 200 seeds, parts of parts, rounded percentages and shuffled rows. Every status,
  observation, reading and ruling's finding agreed.
- 5,000 damaged copies of sample/, and its three main tables cut short at every byte. There was no panic,
  and no cut gave a wrong observation.
- Odd dates, figures and names, byte-order marks, other line ends and encodings, stray quotes and repeated rows.
- Linked input, an output that exists or is inside the input, and four runs at once into one folder. Nothing
  was overwritten or half written. A table that's a link out of the input folder stops the run with exit 2.
- Half a million each of sheets, trays, parts, retests in a circle and rulings, and a billion seeds. The
  slowest run took 11 seconds and 2 GB.

### Bugs
**1. A Turkish name in capitals is taken for another analyst, so a contradicted ruling is applied.**

    sheet,lot,analyst,sown_on,healthy_percent,abnormal_percent,dead_percent,ungerminated_percent,retest_of
    A,Rye,Yıldız,2026-03-02,,,,,
    B,Rye,YILDIZ,2026-03-02,,,,,

    sheet,tray,seeds,ungerminated,divided_from
    A,1,100,,
    B,1,100,,

    sheet,tray,date,healthy,abnormal,dead
    A,1,day 4,30,,
    A,1,day 7,70,,
    B,1,day 4,60,,
    B,1,day 7,100,,

    ruling,sheet,analyst,from,to,wrote,leftovers
    R1,,Yıldız,,,new,

- Right answer: `R1,contradicted,2,0`, with A ambiguous, one row in analysts.csv and exit 1, as for Ann and
  ANN. YILDIZ is Yıldız in capitals, and B can only be running totals. README.md says that analysts' names
  may be in any case, and NOTES.md that names which differ only in case are one analyst's.
- What it did: `R1,applied,1,1`, with A converted as 30 and then 70, two rows in analysts.csv and exit 0.
  A ruling for ipek likewise misses İpek. É, ß and Greek letters are matched.

**2. A summary that can't be printed doesn't give exit 101 if there's something to look at.**
- Input: `tmp/main sample tmp/converted >/dev/full`.
- Right answer: exit 101. README.md gives that code, with no exception, if the summary can't be printed.
- What it did: exit 1, with no message. It gives 101 and a message only where the code would have been 0.
  The output folder is whole, so only the summary is lost.

### For the owner to decide
Each of these was seen, and could hurt a user. All but the second are named in README.md or NOTES.md.
The trays have 100 seeds, and the sheets have no final result.
1. **`unusable` doesn't write off a sheet whose figures happen to convert.** A torn sheet keeps only its
   last running total, `day 10,100`, and has its own `unusable` ruling. It's converted, as 100 new seedlings
   on day 10, with exit 0 and `0 to look at`. The ticket writes off every covered sheet, but rule 10 forbids
   it. This is NOTES.md's open question. If the sheet stays converted, should it at least be one to look at?
2. **Ditto marks in a column that's ignored hide a row.** In a hand-typed table, a lone `"` on two lines
   running is, by CSV's rules, one quoted cell, and the second row disappears into it. Running totals of 60,
   80, 90 and 100, with dittos in a `note` column beside 80 and 90, gave 60, 20 and 20, with exit 0. In
   certificates.csv, a certificate that differs went unchecked, with exit 0. Should a line break in a cell
   be refused, or reported?
3. **A sheet that mixes conventions can be converted wrongly.** Beside a tray with new counts of 60 and 40,
   running totals of 30 and 70 became new counts too, with exit 0.
4. **A wrong ruling, or a lost line under `ungerminated`, converts a sheet wrongly.** With only `day 4,30`
   left, a tray got 70 ungerminated seeds, with exit 0. The only sign is `settled` in ruled_sheets.csv.
5. **Certificates under another name are neither kept nor checked.** One that differs, in certs.csv, or in
   certificates2.csv beside certificates.csv, gave exit 0.
6. **Writing off can leave a run at exit 1.** An original with a blank lot has a good retest of Rye, and a
   written-off one of Oat. The good retest is still rejected, and has no link. And an analyst's `unusable`
   ruling with no dates misses a sheet whose sowing date is unreadable, as a wet sheet's may be.
