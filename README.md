# germinate

Converts a seed laboratory's counting sheets into tests, trays and dated observations of new counts.

Each sheet is read in four ways: as `new_counts`, `running_counts`, `new_percentages` and
`running_percentages`. A reading fits if some whole numbers of seeds could have been written that way,
and suit the tray sizes and the final result. The sheet is converted only if every reading that fits
gives the same observations.

    stet build
    tmp/main sample tmp/converted

That reads the folder sample/, creates tmp/converted, and prints:

    6 sheets: 4 converted, 1 ambiguous, 1 rejected
    2 certificates kept as issued: 1 to look at

| Exit code | Meaning |
|-|-|
| 0 | Every sheet was converted, and every certificate agrees. |
| 1 | The output was written, and lists sheets or certificates to look at. |
| 2 | The command line or a table couldn't be read, or the certificates are misnamed. Nothing was written. |
| 3 | The output folder couldn't be created, or exists already. |

If the summary can't be printed, the output is whole, but the code is 101, or 141 for a closed pipe.

## Input
The tables are comma-separated UTF-8, and sample/ shows each one. Every column below has to be there
once, in any order, and others are ignored. Copy figures as the analyst wrote them, with any `%` sign. A
dash (-, – or —) is the same as a blank, in every column.

One convention has to cover a whole sheet, with all its trays and columns. **A sheet that mixes conventions
can be converted wrongly, with exit 0.** It usually fits no reading, but may fit a wrong one by chance.

**sheets.csv** has a row for each sheet. Only `sheet` and `sown_on` have to be filled in.
- `sheet`, `lot`, `analyst`, and `sown_on` as in 2026-03-02.
- `healthy_percent`, `abnormal_percent`, `dead_percent` and `ungerminated_percent` are the final result,
  over all of the sheet's trays.
- `retest_of` is the sheet that this one repeats. If one original's retests are from different lots,
  those that give a lot are rejected, along with any retests of them.

**trays.csv** has a row for each tray, and for each part of a divided one.
- `sheet`, `tray`, and `seeds`, which is how many were put in it.
- `ungerminated` is what was left at the end, if it was noted. It's a percentage if the counts are.
- `divided_from` is the tray that a part came from. That tray needs a row too, but needn't have counts.

**counts.csv** has a row for each time that a tray was counted.
- `sheet`, `tray`, and `date`, which may be a number of days after the sowing, as in `day 7`. A count
  that's before the sheet's own sowing, or more than 365 days after it, gets the sheet rejected.
- `healthy`, `abnormal` and `dead`. A blank means that nothing new was found.

**certificates.csv** is optional. It has `certificate`, `sheet` and the four percent columns.
Certificates are read only from a file of just that name. If there's none, but a name in the folder begins
with `certificate` in upper or lower case, as Certificates.csv and certificates.csv.csv do, the run stops
with exit 2. Other names, such as certs.csv, aren't noticed, and beside a certificates.csv none is.

## Output
| File | A row for each |
|-|-|
| tests.csv | sheet, with its status, its totals if it was converted, and for a retest, the test that it repeats and the first of the chain |
| trays.csv | tray that was sown, with any parts regrouped. Healthy, abnormal, dead and ungerminated add up to sown |
| observations.csv | tray and date, with the new counts |
| conventions.csv | converted sheet, with the conventions that fit. In a tray of 100, counts and percentages both do |
| ambiguous.csv | sheet that could mean more than one thing, with one place where it could |
| rejected.csv | sheet that has a mistake, fits no reading or leaves seeds unaccounted for |
| readings.csv | sheet and convention, with why it doesn't fit |
| analysts.csv | analyst, with whether their sheets show running totals, new counts or both |
| certificates.csv | certificate: it's an exact copy of the input, if there was one |
| certificate_checks.csv | certificate, with whether the counts agree with it |

An ambiguous sheet is usually settled by filling in its final result or a tray's `ungerminated`, and
running again into a new folder. NOTES.md has the assumptions that the laboratory should confirm.

## What's proved, and what isn't
A *history* is what really happened to a sheet's seeds: how many were new in each tray, date and
category. src/history.stet says when one could have been written as a sheet, under the assumptions in
NOTES.md. The proofs about converting start from a sheet as it was read from the tables, and end at its
verdict. They say nothing of a sheet that was miscopied or mixes conventions.

**Proved**
- If a sheet is converted, some history could have been written as it, and every history that could, by
  any of the four conventions, gives those very observations.
- A reading is ruled out only if no history could have been written that way.
- Every converted tray's counts are whole, aren't negative, and add up to the seeds sown. That's still
  checked as each tray is made, but the check can't fail. Nothing else in judging a sheet can crash the
  run either, short of running out of memory.
- A converted sheet has seeds left over only if it says that there were some, as NOTES.md describes.
- No observation is dated before its test's sowing, or more than 365 days after it. That a count within
  those days is accepted is only tested.
- A figure is taken to mean exactly the counts that could have been written as it, given the rounding
  in NOTES.md.
- A part of a divided tray is regrouped into the tray where its chain of divisions ends, and each of its
  seeds keeps its date and category. The regrouped tray has each date once, in order.
- Linking retests removes no sheet, changes no figure, keeps any mistake that a sheet had, and leaves a
  sheet that isn't a retest untouched. A retest's original is the test where its chain ends, provided
  that the chain stays within one lot and never leads to a later sowing. If such chains give one
  original several lots, only those with no lot at all are linked. Any other retest has a mistake. No two
  sheets have the same id.
- An original and all the retests that are linked to it give at most one lot between them.
- The report holds the text of certificates.csv unchanged. Reading and saving the file are only tested.
- The program only writes by saving a new folder, and never asks for that to replace anything.

**Only tested**
- That a sheet isn't held back needlessly: that one listed as ambiguous really has two histories, and
  that a mistake is really one, apart from a retest's link. It's proved only that a sheet is converted if
  the readings that fit are all exact, agree, and report no seeds unaccounted for.
- That a part wasn't counted before it was divided off, and the reasons that are given.
- Reading the tables into sheets, figures and dates included, and laying out the output tables. That
  includes that no sheet goes missing. The guards in that code are checked at run time.
- Noticing misnamed certificates, comparing certificates, analysts' habits, and that the output appears
  whole or not at all.

Thousands of random sheets go from the input tables to the output tables, and are compared with a model
that tries every history. They have up to four dates a tray, decimals, `%` signs, miscopied figures, and
trays that are divided more than once.

It holds the archive in memory. Half a million sheets of four trays took 11 seconds and 2 GB.
