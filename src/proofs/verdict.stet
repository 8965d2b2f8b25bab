// Why every reading has the sheet's own dates, and two can only differ in an observation's counts.
part of verdict

proof fn certain_readings_are_alike(
  sheet: Sheet,
  one: Convention,
  ones: [Tally],
  other: Convention,
  others: [Tally],
) {
  require is_certain(sheet, one, ones) and is_certain(sheet, other, others)
  claim are_alike(ones, others)

  prove every pieces: List<Tally> {
    every rivals: List<Tally> {
      if is_history(sheet, one, pieces) and is_history(sheet, other, rivals) {
        are_alike(ones, others)
      }
    }
  } by {
    prove every at, tray in sheet.trays {
      have_same_dates(pieces[at].observations, rivals[at].observations)
    } by {
      prove could_be_tray(tray, one, pieces[at]) and could_be_tray(tray, other, rivals[at])
    }

    division.regroupings_are_alike(sheet.trays, pieces, ones, rivals, others)
  }
}

spec fn are_comparable(one: Reading, other: Reading) -> Bool {
  if (one.outcome, other.outcome) is (:exact(ones, _), :exact(others, _)) {
    are_alike(ones, others)
  }
}

proof fn readings_are_comparable(sheet: Sheet, one: Reading, other: Reading) {
  require if one.outcome is :exact(ones, _) { is_certain(sheet, one.convention, ones) }
  require if other.outcome is :exact(others, _) { is_certain(sheet, other.convention, others) }
  claim are_comparable(one, other)

  if (one.outcome, other.outcome) is (:exact(ones, _), :exact(others, _)) {
    certain_readings_are_alike(sheet, one.convention, ones, other.convention, others)
  }
}

proof fn certain_reading_is_during_test(sheet: Sheet, convention: Convention, tallies: [Tally]) {
  require sheet.is_sound() and is_certain(sheet, convention, tallies)
  claim are_observed_during_test(sheet, tallies)

  prove every pieces: List<Tally> {
    if is_history(sheet, convention, pieces) { are_observed_during_test(sheet, tallies) }
  } by {
    division.regrouping_adds_no_date(sheet.trays, pieces, tallies)
  }
}

// `decide` sees only the readings, and not their sheet. These are the facts that bridge the two.
proof fn true_readings_can_be_decided(sheet: Sheet, readings: [Reading]) {
  require sheet.is_sound() and are_true_readings(sheet, readings)

  // `decide` requires this, since it words a doubt by going through two readings' observations side
  // by side.
  claim every one in readings {
    every other in readings { are_comparable(one, other) }
  } by {
    readings_are_comparable(sheet, one, other)
  }

  // It converts a sheet to some reading's tallies, so this holds of whichever it takes.
  claim every one in readings {
    if one.outcome is :exact(tallies, _) { are_observed_during_test(sheet, tallies) }
  } by {
    if one.outcome is :exact(tallies, _) {
      certain_reading_is_during_test(sheet, one.convention, tallies)
    }
  }

  // What it claims of every reading then holds of every convention.
  claim every convention: Convention { readings[Int(convention)].convention == convention }
}
