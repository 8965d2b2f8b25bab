# germinate

germinate converts a seed laboratory's counting sheets into tests, trays and dated observations for its
new database.

An analyst sows trays of seeds, and counts the healthy, abnormal and dead ones over several days. The
database wants the seeds that were new on each date. But some analysts wrote running totals, and some wrote
percentages, and a sheet doesn't say which. So germinate reads each sheet by four *conventions*:
`new_counts`, `running_counts`, `new_percentages` and `running_percentages`. A reading *fits* if some whole
numbers of seeds could have been written that way, and suit the tray sizes and the final result.

A sheet is converted only if every reading that fits gives the same observations. Any other sheet is held
back, and listed for a person to look at. The laboratory can then exclude readings, or write sheets off, by
[rulings](#rulings).

## Running it
Build the program, and give it the folder to read and a folder to create, which mustn't exist yet.

    stet build
    tmp/main sample tmp/converted

That converts the six sheets in sample/, and prints this summary:

    6 sheets: 4 converted, 1 ambiguous, 1 rejected
    2 certificates kept as issued: 1 to look at

One of them is G-104, which was sown on 2026-03-23. It has one tray of 50 seeds, of which 2 were left
ungerminated, and its final result is 78% healthy. These are its figures in sample/counts.csv:

    sheet,tray,date,healthy,abnormal,dead
    G-104,1,day 4,25,1,2
    G-104,1,day 10,39,3,6

They can't be new counts, which would come to 76 seeds, or percentages, since 25% of 50 isn't a whole seed.
As running totals they account for all 50, so they become these rows of tmp/converted/observations.csv:

    test,tray,date,healthy,abnormal,dead
    G-104,1,2026-03-27,25,1,2
    G-104,1,2026-04-02,14,2,4

**The sample exits with 1.** Its output is complete, but lists three things to look at.
- G-105 is in ambiguous.csv, because 30 and then 70 in a tray of 100 could be new counts or running totals.
- G-106 is in rejected.csv, because no reading suits both its tray and its final result of 95% healthy.
- C-502 differs in certificate_checks.csv, because it certifies 72% healthy where the counts give 71%.

| Exit code | Meaning |
|-|-|
| 0 | Every sheet was converted or written off, every certificate agrees, and every ruling was applied. |
| 1 | The output was written, and lists sheets, certificates or rulings to look at. |
| 2 | The command line or a table couldn't be read, a ruling is faulty, or the certificates are misnamed. Nothing was written. |
| 3 | The output folder couldn't be created, or exists already. |

If the summary can't be printed, the output is whole, but the code is 101 in place of 0, or 141 for a
closed pipe.

## Input
The tables are comma-separated UTF-8, and sample/ shows each one but rulings.csv. Every column below has
to be there once, in any order, and others are ignored. Copy figures as the analyst wrote them, with any
`%` sign. A dash (-, – or —) is the same as a blank, in every column.

Each row has to be on one line. A line break inside a cell, in any table and even in a column that's
ignored, stops the run with exit 2, and the message gives the file and the line where that row begins.
**Don't use ditto marks.** A lone `"` opens a quoted cell that runs on into the next lines, and so stops
the run: write the value out. A cell may hold commas and doubled quotes if it's quoted, as in
`"Rye, ""winter"""`.

One convention has to cover a whole sheet, with all its trays and columns. **A sheet that mixes conventions
can be converted wrongly, with exit 0.** It usually fits no reading, but may fit a wrong one by chance.
In two trays of 100 with no final result, new counts of 60 and 40 in one get the other's running totals of
30 and 70 converted as new counts too.

**sheets.csv** has a row for each sheet. Only `sheet` and `sown_on` have to be filled in.
- `sheet` is its id, `lot` names the seed lot, and `analyst` is who counted it.
- `sown_on` is a date such as 2026-03-02. **A sowing's year isn't checked.** If 2062 is typed for 2026 and
  the counts have day numbers, the observations are dated in 2062, with exit 0.
- `healthy_percent`, `abnormal_percent`, `dead_percent` and `ungerminated_percent` are the final result,
  over all of the sheet's trays.
- `retest_of` is the sheet that this one repeats. If one original's retests are from different lots,
  those that give a lot are rejected, along with any retests of them.

**trays.csv** has a row for each tray, and for each part of a divided one.
- `sheet` is its sheet's id, `tray` is its label, and `seeds` is how many were put in it.
- `ungerminated` is what was left at the end, if it was noted. It's a percentage if the counts are.
  On a tray or part that was divided, a zero such as `0`, `0.0` or `0%` is the same as a blank, and a figure
  above zero gets the sheet rejected.
- `divided_from` is the tray that a part came from. That tray needs a row too, but needn't have counts.

**counts.csv** has a row for each time that a tray was counted.
- `sheet` and `tray` say which tray it was.
- `date` is a date, or a number of days after the sowing, as in `day 7`. A count that's before the sheet's
  own sowing, or more than 365 days after it, gets the sheet rejected.
- `healthy`, `abnormal` and `dead` are the analyst's figures. A blank means that nothing new was found.

**certificates.csv** is optional. It has `certificate`, `sheet` and the four percent columns.
Certificates are read only from a file of just that name. If there's none, but a name in the folder begins
with `certificate` in upper or lower case, as Certificates.csv and certificates.csv.csv do, the run stops
with exit 2. Other names, such as certs.csv, aren't noticed, and beside a certificates.csv none is.

**A certificate is compared figure by figure, so one that adds up to 102 can agree.** For 353, 21 and 26 of
400 seeds, a certificate of 89, 6, 7 and 0 agrees, since each figure is the true one, rounded up. Nor is it
noticed if two certificates have the same id.

## Rulings
**rulings.csv** is optional, and says what the laboratory knows beyond the figures. If you save this one in
a copy of sample/, it settles the ambiguous G-105, and the summary ends with
`2 rulings settled 1 sheet: 0 to look at`.

    ruling,sheet,analyst,from,to,wrote,leftovers
    R1,G-105,,,,new,
    R2,,Ann,2026-03-01,2026-03-31,running,ungerminated

- `ruling` is an id. A ruling covers one `sheet`, or an `analyst`'s sheets that were sown from `from` to
  `to`, inclusive. A blank date sets no bound. A sheet with its own ruling is covered by that alone.
- `wrote` allows one convention, by name, or the two meant by `new`, `running`, `counts` or `percentages`.
  A blank allows all four. The sheet is judged on the readings that are allowed and fit its figures.
  It may also be `unusable`, as below.
- `leftovers` is blank or `ungerminated`, which lets a sheet be converted with seeds that nobody counted.
  It never chooses between readings. These words may be in any case.

Names are one analyst's if they differ only in case, in `'` for `’`, or in the kind or number of spaces in
a gap. The letters i, I, ı and İ count as one, and an accent may be joined to its letter or typed after it.
That holds for the sheets that a ruling covers, for rulings that overlap, and in analysts.csv.
**Any other spelling is another analyst,** as with Bo and Boe, or Zoë and Zoe. The ruling then doesn't
cover that sheet, which can't contradict it, so look for two rows in analysts.csv that are one person.

**A wrong ruling can convert a sheet wrongly, with exit 0. So can a lost line of counts under
`ungerminated`,** since its seeds are taken for leftovers. ruled_sheets.csv lists each sheet that was
*settled*: converted, when it wouldn't have been without rulings.

A sheet *contradicts* its ruling if some reading fits its figures, but none that the ruling allows. That
ruling is then applied to no sheet. It's to be looked at, and so is an *unused* one, which covers no sheet.

The run stops with exit 2 at the first faulty row, and gives its line. The faults are a blank or repeated
id, an unknown sheet or word, both or neither of sheet and analyst, a bad date, `from` after `to`, a date
on a sheet's ruling, `leftovers` beside `unusable`, and a second ruling for one sheet, or for one analyst
on any same day. A file with another name, such as Rulings.csv, isn't noticed.

### Writing sheets off
For sheets that can't be rescued, put `unusable` under `wrote`, and leave `leftovers` blank. Each covered
sheet that would be ambiguous or rejected, even for a mistake, is then *written off*, and no longer makes
the exit code 1. Adding this row to the two above makes the summary begin with
`6 sheets: 5 converted, 0 ambiguous, 0 rejected, 1 written off`.

    R3,G-106,,,,unusable,

- Its status in tests.csv is `written_off`, with its links and no totals. Its retests stay linked to it.
- Its reason is its row in ruled_sheets.csv, so it isn't in ambiguous.csv or rejected.csv. It has no trays,
  observations or conventions, and its readings are as without rulings.
- Its certificates are unchecked, and are still to be looked at.
- It counts as covered, and not as settled. The ruling is never contradicted.

**A sheet that's converted without rulings stays converted, even under `unusable`,** since no ruling takes
observations away. Its effect in ruled_sheets.csv is blank. If the ruling is the sheet's own, it's
*ineffective*, which is one to look at and makes the exit code 1. An analyst's ruling is still applied, and
says nothing of the sheets that stay converted.

To withdraw such a sheet, give it its own `unusable` ruling, take all of its rows out of counts.csv, and run
again into a new folder. It's then written off. Leave its row in sheets.csv, so that its retests stay linked.

## Output
| File | What it holds |
|-|-|
| tests.csv | Each sheet has a row with its status, and its totals if it was converted. A retest names the test that it repeats, and the first of the chain. |
| trays.csv | Each tray that was sown on a converted sheet has a row, with any parts regrouped. Healthy, abnormal, dead and ungerminated add up to sown. |
| observations.csv | Each of those trays has a row for each date, with the new counts. |
| conventions.csv | Each converted sheet has the conventions that fit. In a tray of 100, counts and percentages both do. |
| ambiguous.csv | Each sheet that could mean more than one thing is listed, with one place where it could. |
| rejected.csv | Each sheet that has a mistake, fits no reading or leaves seeds unaccounted for is listed, with the reason. |
| readings.csv | Each sheet without a mistake has a row for each convention, which says whether it fits, and why not. The reason may be a ruling. |
| analysts.csv | Each analyst's row says whether their sheets show running totals, new counts or both. Rulings play no part. |
| certificates.csv | It's an exact copy of the input's, if there was one. |
| certificate_checks.csv | Each certificate's row says whether the counts agree with it. |
| ruling_checks.csv | Each ruling's row says whether it's `applied`, `contradicted`, `unused` or `ineffective`, and how many sheets it covered and settled. |
| ruled_sheets.csv | Each sheet that a ruling covers is listed, with `settled`, `contradicts`, `written_off` or a blank. |

The last two are written only if there's a rulings.csv. A written-off sheet is neither ambiguous nor rejected.

In analysts.csv, a sheet counts as running totals or new counts if all the readings that fit it are of that
kind, even if it's ambiguous, or rejected only for unaccounted seeds. Any other is undecided, as is one that
has a mistake or fits no reading.

An ambiguous sheet can usually be converted by filling in its final result or a tray's `ungerminated`, or
by a ruling, and running again into a new folder. NOTES.md has the laboratory's other rules.

## What's proved, and what's only tested
`stet prove` checks the proofs, which hold for every input. `stet test --scripts` runs the tests, which try
only some.

A *history* is what really happened to a sheet's seeds: how many were new in each tray, date and
category. src/history.stet says when one could have been written as a sheet, under the rules in NOTES.md.

The proofs are about the decisions that are made between reading the input tables and writing the output
tables. The reading and the writing are only tested, so every rule below relies on those tests. No proof
says that a sheet was copied rightly or keeps to one convention, or that a ruling is true.

**Proved of converting**
- If a sheet is converted, some history could have been written as it. Every history that could gives
  those very observations, by any convention that no applied ruling excludes.
- A reading is found not to fit the figures only if no history could have been written that way.
- A sheet is converted if the readings that fit, under any applied ruling, all give the same observations,
  leave no seeds unaccounted for, and aren't found to be in doubt from rounding.
- Every converted tray's counts are whole, aren't negative, and add up to the seeds sown.
- A converted sheet has seeds left over only if it says that there were some, as NOTES.md describes, or
  an applied ruling calls them ungerminated.
- No observation is dated before its test's sowing, or more than 365 days after it.
- A figure is taken to mean exactly the counts that could have been written as it, given the rounding
  in NOTES.md.
- A part of a divided tray is regrouped into the tray that its seeds were sown in, and each seed keeps its
  date and category. The regrouped tray has each date once, in order.
- Judging a sheet can't crash the run, short of running out of memory.

**Proved of rulings**
- A sheet is covered by its own ruling, or else by its analyst's for the day of its sowing, or by none.
  No sheet has two rulings, and nor has an analyst on any day. Which spellings of a name are one analyst's
  is only tested.
- A ruling is contradicted just when, on a sheet that it covers, some readings are found to fit and it
  allows none of them. It's unused just when it covers no sheet. In either case it changes no sheet.
- A sheet that's converted without rulings has the same observations under any ruling. A sheet is settled
  just when it's converted, and wouldn't be without rulings.
- A sheet is written off just when an applied ruling calls it unusable and it wouldn't be converted without
  rulings. Such a ruling is never contradicted, settles no sheet and changes no reading.
- A sheet that has its own `unusable` ruling is written off, or else that ruling isn't found to be applied.
  A ruling is ineffective just when it's a sheet's own, and calls it unusable though it's converted. That
  this is counted as one to look at, and gives exit 1, is only tested.

**Proved of retests, certificates and files**
- No two sheets have the same id. Linking retests removes no sheet, changes no figure, keeps any mistake
  that a sheet had, and leaves a sheet that isn't a retest untouched.
- A retest is linked to the original that it leads back to, provided that the chain stays within one lot
  and never leads to a later sowing. If such chains give one original several lots, only those with no lot
  at all are linked. A retest that isn't linked isn't converted.
- An original and all the retests that are linked to it give at most one lot between them.
- The text that was read from certificates.csv is handed on to be saved unchanged.
- The program only writes by saving a new folder, and never asks for that to replace anything.

**Only tested**
- The tables are read rightly, with their figures, dates and words. That includes finding line breaks in
  cells, faulty rulings other than overlapping ones, misnamed certificates, and a part that was counted
  before it was divided off.
- The output tables, the summary and the exit code say what was decided. That includes the totals in
  tests.csv and trays.csv, the reasons that are given, and which readings are shown as fitting under a ruling.
- No sheet goes missing, and a written-off sheet keeps its row and its links.
- No sheet is held back needlessly. One that's listed as ambiguous really has two histories, and a mistake
  is really one, though that much is proved of a retest's link. So it's only tested that a count on day 365
  is accepted.
- A reading that rounding leaves in doubt really fits. A contradiction can depend on that.
- Each sheet is judged under the ruling that covers it, and with that ruling's finding.
- Rulings leave analysts.csv alone, and neither rulings nor writing off changes anything for a laboratory
  that doesn't use them.
- Certificates are compared rightly with the counts, and analysts' habits are worked out rightly.
- The output appears whole or not at all.

Thousands of random sheets go from the input tables to the output tables, and are compared with a model
that tries every history. They have up to four dates a tray, decimals, `%` signs, miscopied figures, and
trays that are divided more than once. Thousands more do so under a random ruling, and small archives with
several rulings, whose analysts' names are retyped at random, are compared with a plain model.

## Speed
The program holds the whole archive in memory. Half a million sheets of four trays took 11 seconds and 2 GB,
and 14 to 17 seconds when rulings covered them all.
