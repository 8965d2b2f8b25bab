import ./samples { describe, sample_sheet }

fn outcome(convention: Convention, trays: Str, counts: Str, final: Str = ",,,") -> Text {
  match read_by(sample_sheet(trays, counts, final), convention).outcome {
    :misfit(reason) => "misfit: {reason}"
    :inexact(reason) => "inexact: {reason}"
    :exact(tallies, _) => describe(tallies)
  }
}

test "each convention reads the same figures in its own way" {
  counts = "1,day 4,10,2,; 1,day 7,20,,4"
  expect outcome(:new_counts, "1,50,", counts) == "1: 10/2/0 20/0/4, 14 left"
  expect outcome(:running_counts, "1,50,", counts) == "1: 10/2/0 10/0/4, 24 left"
  expect outcome(:new_percentages, "1,50,", counts) == "1: 5/1/0 10/0/2, 32 left"
  expect outcome(:running_percentages, "1,50,", counts) == "1: 5/1/0 5/0/2, 37 left"
}

test "a blank carries a running total forward, but a zero makes it fall" {
  expect outcome(:running_counts, "1,9,", "1,day 4,5,,; 1,day 5,,,; 1,day 6,9,,")
    == "1: 5/0/0 0/0/0 4/0/0, 0 left"
  expect outcome(:running_counts, "1,9,", "1,day 3,,,; 1,day 4,5,,; 1,day 5,0,,")
    == "misfit: tray 1: the healthy total falls on 2026-03-06"
}

test "a reading has to suit the tray's size" {
  counts = "1,day 4,30,,; 1,day 7,45,,"
  expect outcome(:new_counts, "1,50,", counts) == "misfit: tray 1: it accounts for 75 seeds of 50"
  expect outcome(:running_counts, "1,50,4", counts)
    == "misfit: tray 1: it accounts for 49 seeds of 50"
  expect outcome(:running_counts, "1,40,", counts)
    == "misfit: tray 1: 45 can't be a count of 40 seeds"
  expect outcome(:new_percentages, "1,50,", counts)
    == "misfit: tray 1: 45 can't be a percentage of 50 seeds"
}

test "a reading has to suit the final result" {
  counts = "1,day 4,30,,; 1,day 7,60,,"
  expect outcome(:new_counts, "1,100,", counts, "90,,,") == "1: 30/0/0 60/0/0, 10 left"
  expect outcome(:running_counts, "1,100,", counts, "90,,,")
    == "misfit: it gives 60 healthy but the final result means 90"
  expect outcome(:running_counts, "1,100,", counts, ",,,10")
    == "misfit: it gives 40 ungerminated but the final result means 10"
  expect outcome(:new_counts, "1,100,", counts, each("90,20,,", "90.5,,,"))
    == "misfit: no counts of 100 seeds give the final result"
}

test "rounding in a large tray leaves a reading inexact, unless the totals settle it" {
  counts = "1,day 4,40,,; 1,day 7,50,,"
  expect outcome(:new_percentages, "1,200,", counts)
    == "inexact: tray 1: rounding allows 178 to 182 healthy"
  expect outcome(:new_percentages, "1,200,", counts, "90.0,,,")
    == "inexact: tray 1: rounding hides the dates of some healthy seeds"
  expect outcome(:new_percentages, "1,200,", counts, "91.0,,,") == "1: 81/0/0 101/0/0, 18 left"
}
