# Notes

## Rules that always hold
1. Every converted tray accounts for exactly the seeds sown, in whole, nonnegative counts.
2. A sheet is converted only when some reading fits its figures, and all that fit give the same
   observations. An applied ruling can exclude readings, but never overrules the figures.
3. A retest never overwrites its original.
4. Certified results are kept as issued.
5. No sheet goes missing: each is converted, or listed with the reason why it wasn't. A written-off sheet
   has its reason in ruled_sheets.csv, and keeps its row in tests.csv, its links and its retests' links.
6. A run never changes an existing file, and its output appears whole or not at all.
7. No observation is dated before its test's sowing, or more than 365 days after it.
8. An original and all the retests that are linked to it give at most one lot between them.
9. A sheet that's converted without rulings has the same observations with any rulings, even its own
   `unusable` one. Every other converted sheet is listed as settled.
10. A sheet that has its own `unusable` ruling is written off, or that ruling is to be looked at.
11. Every line of a table that isn't blank is read as a row of its own, or the run stops.
12. Retyping an analyst's name changes no sheet's status or observations, and no ruling's finding, if it
    differs only in case, in `'` for `’`, in the spaces in a gap, or among i, I, ı and İ.

## Other rules
**Tables**
- A row of trays.csv or counts.csv that names an unknown sheet stops the run, since the sheet that it was
  meant for could be misread.
- An LF or a CR in a cell stops the run even in a heading, or in a row that's otherwise blank.
- A certificates.csv or rulings.csv that's there but can't be read stops the run, even a broken link.
  So does any table that's a link out of the input folder.
- A run that's killed may leave a hidden .partial-tree-of-NAME beside its output, which the next run removes.
- Ids and labels are compared exactly, apart from spaces around them.
- A figure with more than six decimal places is rounded to six, and as a percentage may then have gone
  up or down. One that rounds to zero is a zero, even on a divided tray. A comma in a figure is refused.
- A sheet may have up to a billion seeds.
- Only a sheet's first mistake is reported.
- A count that's too early or too late is reported with its line of counts.csv, whether it's in a whole
  tray or a part.
- In the output's trays.csv, `parts` has labels with spaces between them. One that holds a space or a quote
  is itself quoted, as in CSV.

**Readings**
- Seeds that are never counted as healthy, abnormal or dead are a fourth category, ungerminated. A reading
  that leaves some over still fits, so that 30 then 70 in a tray of 100 isn't taken for new counts just
  because it adds up. But a sheet is converted with seeds left over only if it says that there were some,
  by a figure above zero in that tray or by a final result that couldn't be true without them, or if an
  applied ruling calls them ungerminated.
- A tray's percentage is of that tray's seeds, to the nearest last digit, with a tie going either way. A
  final or certified result may be rounded up or down, since laboratories adjust those to add up to 100.
- All of a divided tray's uncounted seeds went to its parts, and each part was then written as a tray of
  its own, with totals that start again from zero.
- If rounding leaves any part of a tray inexact, the sheet is ambiguous, even where the parts' doubts
  cancel out and the regrouped tray could only be one thing.

**Retests**
- A retest is rejected if the sheet that it names is missing, if any sheet that it leads back to is from
  another lot or was sown later, or if it doesn't lead back to an original. A blank lot matches any.
- Only the retests that pass that rule count when one original's lots are compared, whatever their counts.
  Those that are rejected for their lots have no link in tests.csv, and a retest whose whole chain has
  blank lots stays linked. A retest that has a mistake of its own still counts, and that mistake is the
  reason that's given for it.
- Writing off a retest neither mends its faulty link nor keeps its lot from counting against the other
  retests of its original.

**Certificates**
- A certificate is no evidence for a reading. It may average a test with its retest, or be wrong.
- Even a folder's name can be taken for misnamed certificates. Of several such names, the message gives
  the first in byte order.
- Without a certificates.csv, the summary has no line on certificates.

**Analysts**
- An analyst's habit never settles a sheet.
- In analysts.csv, an analyst has the spelling of their first sheet, and a blank name is left out. The
  other tables keep each sheet's own spelling.
- In a name, any of Unicode's white space is a space, even a tab, and ß is the same as ss.

**Rulings**
- A sheet's own ruling keeps its analyst's from covering it even if it's contradicted or rules nothing. No
  analyst's ruling covers a sheet whose sowing date is unreadable.
- A sheet that has a mistake, or fits no reading, counts as covered, but contradicts nothing and stays
  rejected, unless it's written off. One that's ambiguous, or rejected for leftovers, can contradict its
  ruling, unless that's `unusable`.
- An applied ruling excludes readings even from a sheet that didn't need it, so conventions.csv may list
  fewer. A reading that doesn't fit the figures keeps its own reason in readings.csv.
- `ungerminated` also lifts the rejection where a tray's noted 0% could be a few seeds, rounded down.
