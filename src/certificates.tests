import ./samples { certificates_csv }

fn compared(row: Str) -> (Agreement, Text) {
  var totals = Map<Text, [Int; 4]?>()
  totals["A"] = [361, 18, 18, 3]
  totals["B"] = none
  totals["C"] = [353, 21, 26, 0]
  read_register(certificates_csv(row)).certificates[0].compare(totals)
}

test "a certificate agrees if each figure is the true one, rounded up or down" {
  expect compared(each("1,A,90,5,4,1", "1,A,90.25%", "1,A,,4,5,0")) == (:agrees, "")
}

test "figures are compared one by one, so they may add up to 102" {
  expect compared("1,C,89,6,7,0") == (:agrees, "")
}

test "any other figure differs" {
  expect compared("1,A,89") == (:differs, "healthy_percent is 89 but the counts give 361 of 400")
  expect compared("1,A,90,,4.0") == (:differs, "dead_percent is 4.0 but the counts give 18 of 400")
}

test "a certificate that can't be compared says why" {
  expect compared("1,B,90") == (:unchecked, "the sheet wasn't converted")
  expect compared("1,Z,90") == (:unchecked, "the sheet isn't in sheets.csv")
  expect compared("1,A,>90") == (:unchecked, "healthy_percent isn't a figure: '>90'")
  expect compared("1,A") == (:unchecked, "it has no figures")
}
