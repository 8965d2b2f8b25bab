import ./samples { describe, sample_sheet }

// Returns a sheet's tallies if it's converted, or else its status and the reason.
pub fn decision(trays: Str, counts: Str, final: Str = ",,,") -> Text {
  show(judge(sample_sheet(trays, counts, final)))
}

fn show(verdict: Verdict) -> Text {
  match verdict.decision {
    :converted(tallies) => describe(tallies)
    :ambiguous(reason) => "ambiguous: {reason}"
    :rejected(reason) => "rejected: {reason}"
    :written_off => "written off"
  }
}

test "the same tray is converted alike, however it was written" {
  counts = each(
    "1,day 4,21,,1; 1,day 7,23,3,2",
    "1,day 4,21,,1; 1,day 7,44,3,3",
    "1,day 4,42,,2; 1,day 7,46,6,4",
    "1,day 4,42%,,2%; 1,day 7,88%,6%,6%",
  )

  expect decision("1,50,", counts, "88,,,") == "1: 21/0/1 23/3/2, 0 left"
}

test "readings that agree needn't be told apart" {
  sheet = sample_sheet("1,100,", "1,day 4,0,,; 1,day 7,95,3,2")
  expect judge(sheet).readings.all(reading => reading.fits())
  expect judge(sheet).decision is :converted(_)
}

test "figures that happen to add up to the tray aren't taken for new counts" {
  counts = "1,day 4,30,,; 1,day 7,70,,"
  expect decision("1,100,", counts)
    == "ambiguous: tray 1 on 2026-03-08 has 70 healthy/0 abnormal/0 dead by new_counts"
      + " but 40 healthy/0 abnormal/0 dead by running_counts"
  expect decision("1,100,0", counts) == "1: 30/0/0 70/0/0, 0 left"
  expect decision("1,100,30", counts) == "1: 30/0/0 40/0/0, 30 left"
}

test "readings with the same totals but different dates are ambiguous" {
  // Running counts of 50 seeds, or new percentages.
  expect decision("1,50,0", "1,day 4,20,,; 1,day 7,30,,; 1,day 9,50,,", "100,0,0,0")
    .starts_with("ambiguous: tray 1 on 2026-03-05 has 20 healthy")
}

test "one tray can settle the convention for the others" {
  expect decision("1,100,30; 2,100,", "1,day 4,30,,; 1,day 7,70,,; 2,day 4,60,,; 2,day 7,100,,")
    == "1: 30/0/0 40/0/0, 30 left; 2: 60/0/0 40/0/0, 0 left"
}

test "an inexact reading makes a sheet ambiguous, alone or beside an exact one" {
  expect decision("1,200,10%", "1,day 4,90%,,")
    == "ambiguous: by new_percentages, tray 1: rounding allows 179 to 181 healthy"
  expect decision("1,200,", "1,day 4,90,,").starts_with("ambiguous: by new_percentages")
}

test "seeds are left over only if the sheet says so" {
  counts = "1,day 4,60,,; 1,day 7,90,3,2"
  expect decision("1,100,", counts, each(",,,", "90,,,"))
    == "rejected: tray 1: nothing accounts for 5 of its 100 seeds"
  expect decision("1,100,5", counts) == "1: 60/0/0 30/3/2, 5 left"
  expect decision("1,100,", counts, each(",,,5", "90,3,2,")) == "1: 60/0/0 30/3/2, 5 left"
}

test "a sheet is rejected if it has a mistake, or if no reading fits" {
  expect decision("1,100,", "") == "rejected: tray 1 has no counts"
  expect decision("1,100,", "1,day 4,80,,; 1,day 7,70,,") == "rejected: no reading fits"
}

test "a zero doesn't say that seeds were left over, even if it could be rounded" {
  // Two seeds of 400 are half a percent.
  expect decision("1,400,{each("0", "0%")}", "1,day 4,99.5,,")
    == "rejected: tray 1: nothing accounts for 2 of its 400 seeds"
  expect decision("1,400,{each("1", "0.5")}", "1,day 4,99.5,,") == "1: 398/0/0, 2 left"
  expect decision("1,400,0", "1,day 4,99.5,,", ",,,0.5") == "1: 398/0/0, 2 left"
}

test "a percentage with more than six places still fits the count that it came from" {
  expect decision("1,11,", "1,day 4,45.4545455,,54.5454545") == "1: 5/0/6, 0 left"
  expect decision("1,101,", "1,day 4,49.50495050,,50.49504950") == "1: 50/0/51, 0 left"
}

const wrote_anything = Guidance { allowed: copy Convention.all }
const wrote_new = Guidance { allowed: [:new_counts, :new_percentages] }
const wrote_running = Guidance { allowed: [:running_counts, :running_percentages] }

fn with_leftovers(guidance: Guidance) -> Guidance {
  Guidance { ..guidance, are_leftovers_ungerminated: true }
}

fn ruled(guidance: Guidance, trays: Str, counts: Str) -> Verdict {
  sheet = sample_sheet(trays, counts)
  judge_under("R1", guidance, sheet, judge(sheet))
}

fn contradicts(sheet: Sheet, guidance: Guidance) -> Bool {
  judge(sheet).contradicts(Ruling { id: "R1", scope: :sheet("S"), says: :guidance(guidance) })
}

test "a sheet is judged on the readings that its ruling leaves" {
  counts = "1,day 4,30,,; 1,day 7,70,,"
  expect show(ruled(wrote_new, "1,100,", counts)) == "1: 30/0/0 70/0/0, 0 left"
  expect show(ruled(wrote_running, "1,100,", counts))
    == "rejected: tray 1: nothing accounts for 30 of its 100 seeds"
  expect show(ruled(with_leftovers(wrote_running), "1,100,", counts)) == "1: 30/0/0 40/0/0, 30 left"
}

test "calling leftovers ungerminated chooses no reading, and lifts no other rejection" {
  guidance = with_leftovers(wrote_anything)
  (trays, counts) = each(
    ("1,100,", "1,day 4,30,,; 1,day 7,70,,"),
    ("1,200,", "1,day 4,90%,,"),
    ("1,100,0", "1,day 4,90,,"),
    ("1,100,", ""),
  )

  expect show(ruled(guidance, trays, counts)) == decision(trays, counts)
  expect ruled(guidance, trays, counts).decision is not :converted(_)
}

test "a ruling can call seeds ungerminated that a tray's 0% rounds away" {
  expect show(ruled(with_leftovers(wrote_anything), "1,400,0%", "1,day 4,99.5,,"))
    == "1: 398/0/0, 2 left"
}

test "only a reading that fits the figures has the ruling as its reason" {
  readings = ruled(wrote_running, "1,50,", "1,day 4,20,,; 1,day 7,32,,").readings
  expect readings[0].outcome == :misfit("tray 1: it accounts for 52 seeds of 50")
  expect readings[2].outcome == :misfit("ruling R1 doesn't allow it")
}

test "a sheet contradicts a ruling that allows none of the readings that fit, if any do" {
  // These fit only running totals: exactly, with seeds left over, and inexactly.
  sheet = each(
    sample_sheet("1,100,", "1,day 4,60,,; 1,day 7,100,,"),
    sample_sheet("1,100,", "1,day 4,60,,; 1,day 7,85,,"),
    sample_sheet("1,200,", "1,day 4,60%,,; 1,day 7,85%,,"),
  )

  expect contradicts(sheet, wrote_new) and not contradicts(sheet, wrote_running)
  unfit = sample_sheet("1,100,", each("", "1,day 4,80,,; 1,day 7,70,,"))
  expect not contradicts(unfit, wrote_new)
}
