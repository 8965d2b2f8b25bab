import ./verdict { decision }

test "parts that were sown separately are regrouped, and percentages are of each part" {
  counts = "a,day 4,40,,; a,day 7,96,4,; b,day 4,60,,; b,day 8,88,,8"
  expect decision("a,50,,1; b,25,4,1; 1,75,", counts) == "1: 35/0/0 28/2/0 7/0/2, 1 left"
}

test "a tray that's divided partway keeps its earlier counts, and its seeds count once" {
  trays = "1,100,; a,30,,1; b,30,,1"
  counts = "1,day 3,10,,; 1,day 4,38,,2; a,day 4,5,,; a,day 7,30,,; b,day 7,22,8,"
  expect decision(trays, counts, "90,8,2,0") == "1: 10/0/0 33/0/2 47/8/0, 0 left"
}

test "a part can be divided again" {
  trays = "1,10,; a,8,,1; x,3,,a; y,4,,a; 2,5,"
  counts = "1,day 1,2,,; a,day 2,,,1; x,day 3,3,,; y,day 3,3,1,; 2,day 3,5,,"
  expect decision(trays, counts) == "1: 2/0/0 0/0/1 6/1/0, 0 left; 2: 5/0/0, 0 left"
}

test "a zero on a tray or part that was divided is the same as a blank" {
  zero = each("0", "0.0", "0%", "00.00 %")

  // These counts can't be percentages.
  expect decision("1,7,{zero}; a,7,{zero},1; x,3,,a; y,4,,a", "x,day 3,3,,; y,day 3,3,1,")
    == "1: 6/1/0, 0 left"
}

test "the parts have to hold all the seeds that were left" {
  expect decision("1,10,; a,7,,1", "1,day 1,2,,; a,day 2,7,,", ",,,10")
    == "rejected: no reading fits"
}

test "a division that can't have happened is a mistake" {
  counts = "a,day 2,5,,"
  expect decision("a,5,,1", counts)
    == "rejected: tray a is divided from 1, which isn't in trays.csv"
  expect decision(each("a,5,,a", "a,5,,b; b,5,,a"), counts)
    == "rejected: tray a comes from a circle of divisions"
  expect decision("1,4,; a,5,,1", counts)
    == "rejected: the parts of tray 1 have more seeds than it had"
  expect decision("1,6,{each("1", "0.1", "0.000001%")}; a,5,,1", counts)
    == "rejected: tray 1 was divided, so only its parts can have seeds left"
  expect decision(each("1,6,; a,5,,1", "1,6,; m,5,,1; a,5,,m"), "1,day 3,1,,; {counts}")
    == "rejected: tray a was counted before it was divided off"
  expect decision("1,7,; m,6,,1; a,5,,m", "1,day 1,1,,; m,day 3,1,,; {counts}")
    == "rejected: tray a was counted before it was divided off"
  expect decision("1,9,; a,5,,1; b,4,,1", counts) == "rejected: tray b has no counts"
}

test "of a tray's leftovers and a part's early count, the one that's listed first is reported" {
  counts = "1,day 3,1,,; a,day 2,5,,"
  expect decision("1,6,1; a,5,,1", counts)
    == "rejected: tray 1 was divided, so only its parts can have seeds left"
  expect decision("a,5,,1; 1,6,1", counts)
    == "rejected: tray a was counted before it was divided off"
}
