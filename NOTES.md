# Notes

## Open questions
SPEC.md is a brief, so these are my decisions. The laboratory should confirm them.

- **What do the sheets look like?** No sample was given. I assume that they're transcribed, figures
  unchanged, into the CSV tables that README.md describes.
- **What of seeds that are never counted as healthy, abnormal or dead?** They're a fourth category,
  ungerminated. A reading that leaves some over still fits, so that 30 then 70 in a tray of 100 isn't
  taken for new counts just because it adds up. But a sheet is converted with seeds left over only
  if it says that there were some, by a figure above zero in that tray or by a final result that
  couldn't be true without them.
- **May an analyst's habit settle an ambiguous sheet?** No. Each sheet is judged by its own figures.
- **How were percentages rounded?** A tray's percentage is of that tray's seeds, to the nearest last
  digit, with a tie going either way. A final or certified result may be rounded up or down, since
  laboratories adjust those to add up to 100.
- **How was a divided tray written down?** All its uncounted seeds went to its parts, and each part
  was then written as a tray of its own, with totals that start again from zero.
- **Is a certificate evidence for a reading?** No. It may average a test with its retest, or be wrong.

## Rules that always hold
1. Every converted tray accounts for exactly the seeds sown, in whole, nonnegative counts.
2. A sheet is converted only when all readings that fit give the same observations.
3. A retest never overwrites its original.
4. Certified results are kept as issued.
5. No sheet goes missing: each is converted, or listed with the reason why it wasn't.
6. A run never changes an existing file, and its output appears whole or not at all.
7. No observation is dated before its test's sowing, or more than 365 days after it.
8. An original and all the retests that are linked to it give at most one lot between them.

## Other rules
- One convention covers a whole sheet: all its trays and columns. So in two trays of 100 with no final
  result, new counts of 60 and 40 get running totals of 30 and 70 converted as new counts too.
- If rounding leaves any part of a tray inexact, the sheet is ambiguous, even where the parts' doubts
  cancel out and the regrouped tray could only be one thing.
- A row that names an unknown sheet stops the run, since the sheet that it was meant for could be misread.
- A certificates.csv that's there but can't be read stops the run, even if it's only a broken link.
- With no certificates.csv, any name in the input folder that begins with `certificate`, in any mix of
  cases, stops the run, even a folder's. The message gives the first in byte order. With no such name,
  the run goes on, and its summary has no line on certificates.
- Only a sheet's first mistake is reported.
- Ids and labels are compared exactly, apart from spaces around them.
- A figure with more than six decimal places is rounded to six, and as a percentage may then have gone
  up or down. A comma in a figure is refused.
- A count that's before the sowing, or more than 365 days after it, gets its sheet rejected with its line
  of counts.csv, whether it's in a whole tray or a part. A retest's days run from its own sowing.
- A sheet may have up to a billion seeds.
- A retest is rejected if the sheet that it names is missing, if any sheet that it leads back to is from
  another lot or was sown later, or if it doesn't lead back to an original. A blank lot matches any.
- If the retests that pass that rule give one original two or more lots, whatever their counts, each
  that gives a lot is rejected, and so is each that leads back through one of those. They have no link in
  tests.csv. The original is untouched, and a retest whose whole chain has blank lots stays linked. A
  retest that has a mistake of its own still counts, and that mistake is the reason that's given for it.
- In trays.csv, `parts` has labels with spaces between them. One that holds a space or a quote is itself
  quoted, as in CSV.
- In analysts.csv, names that differ only in case are one analyst's, and a blank name is left out.
