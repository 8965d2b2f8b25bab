# germinate

Converts a seed laboratory's counting sheets into tests, trays and dated observations of new counts.

Each sheet is read in four ways: as `new_counts`, `running_counts`, `new_percentages` and
`running_percentages`. A reading fits if some whole numbers of seeds could have been written that way,
and suit the tray sizes and the final result. The sheet is converted only if every reading that fits
gives the same observations.

    stet build
    tmp/main sample tmp/converted

That reads the folder sample/, creates tmp/converted, and prints:

    6 sheets: 4 converted, 1 ambiguous, 1 rejected
    2 certificates kept as issued: 1 to look at

| Exit code | Meaning |
|-|-|
| 0 | Every sheet was converted, and every certificate agrees. |
| 1 | The output was written, and lists sheets or certificates to look at. |
| 2 | The command line or a table couldn't be read. Nothing was written. |
| 3 | The output folder couldn't be created, or exists already. |

## Input
The tables are comma-separated UTF-8, and sample/ shows each one. Every column below has to be there, in
any order, and others are ignored. Copy figures as the analyst wrote them, with any `%` sign.

**sheets.csv** has a row for each sheet. Only `sheet` and `sown_on` have to be filled in.
- `sheet`, `lot`, `analyst`, and `sown_on` as in 2026-03-02.
- `healthy_percent`, `abnormal_percent`, `dead_percent` and `ungerminated_percent` are the final result,
  over all of the sheet's trays.
- `retest_of` is the sheet that this one repeats.

**trays.csv** has a row for each tray, and for each part of a divided one.
- `sheet`, `tray`, and `seeds`, which is how many were put in it.
- `ungerminated` is what was left at the end, if it was noted. It's a percentage if the counts are.
- `divided_from` is the tray that a part came from. That tray needs a row too, but needn't have counts.

**counts.csv** has a row for each time that a tray was counted.
- `sheet`, `tray`, and `date`, which may be a number of days after the sowing, as in `day 7`.
- `healthy`, `abnormal` and `dead`. A blank or a dash means that nothing new was found.

**certificates.csv** is optional. It has `certificate`, `sheet` and the four percent columns.

## Output
| File | A row for each |
|-|-|
| tests.csv | sheet, with its status, its totals if it was converted, and for a retest, the test that it repeats and the first of the chain |
| trays.csv | tray that was sown, with any parts regrouped. Healthy, abnormal, dead and ungerminated add up to sown |
| observations.csv | tray and date, with the new counts |
| conventions.csv | converted sheet, with the conventions that fit. In a tray of 100, counts and percentages both do |
| ambiguous.csv | sheet that could mean more than one thing, with one place where it could |
| rejected.csv | sheet that has a mistake, fits no reading or leaves seeds unaccounted for |
| readings.csv | sheet and convention, with why it doesn't fit |
| analysts.csv | analyst, with whether their sheets show running totals, new counts or both |
| certificates.csv | certificate: it's an exact copy of the input, if there was one |
| certificate_checks.csv | certificate, with whether the counts agree with it |

An ambiguous sheet is usually settled by filling in its final result or a tray's `ungerminated`, and
running again into a new folder. NOTES.md has the assumptions that the laboratory should confirm.

## What's proved, and what isn't
**Proved**
- A sheet is converted only if each of the four readings either doesn't fit or gives those very
  observations, and one of them does. Whether a reading fits is only tested, apart from the next two points.
- A figure is taken to mean exactly the counts that could have been written as it, given the rounding
  in NOTES.md.
- In one column of one tray, no possible total is ruled out, and counts are given dates only if no other
  counts with that total could have been written the same way.
- Linking retests removes no sheet, changes no figure, and leaves a sheet that isn't a retest untouched.
- The report holds the text of certificates.csv unchanged. Reading and saving the file are only tested.

**Checked on every run:** each converted tray's counts are whole, aren't negative, and add up to the
seeds sown. The program would stop rather than write one that didn't.

**Only tested:** reading and writing the tables, balancing trays against the final result, regrouping,
finding a retest's original, comparing certificates, and that the output appears whole or not at all.
Sheets with undivided trays are compared with a model that tries every history.

It holds the archive in memory. Half a million sheets of four trays took 11 seconds and 2 GB.
