// Decides whether a sheet can be converted, from all of its readings.
part proofs/verdict

import ./division
import ./history { could_be_tray, is_accounted_for, is_history }
import ./reading { Convention, Reading, is_certain, is_shortfall, read_by }
import ./rulings { Guidance, Ruling }
import ./sheet { Sheet, is_during_test }
import ./tally { Tally, are_alike, have_same_dates }

pub type Decision =
  | converted(tallies: List<Tally>)
  | ambiguous(reason: Text)
  | rejected(reason: Text)
  | written_off  // Its ruling is the reason.

// A sheet with a mistake has no readings, and any other has one for each convention.
pub data Verdict { readings: List<Reading>, decision: Decision }

// Returns the conventions that fit.
pub fn Verdict.conventions(self) -> List<Convention> {
  @readings.filter_map(reading => if reading.fits() { reading.convention } else { none })
}

pub fn judge(sheet: Sheet) -> Verdict {
  proved require sheet.mistake is not none or sheet.is_sound()

  // No sheet can stop the run.
  claim never panics

  // Only a ruling writes a sheet off.
  claim result.decision is not :written_off

  // Whatever really happened, and whichever convention the analyst followed, a converted sheet's
  // tallies are the true ones. And there is something that could have happened.
  claim if result.decision is :converted(tallies) {
    every convention: Convention {
      every pieces: List<Tally> {
        if is_history(sheet, convention, pieces) {
          division.is_regrouping(sheet.trays, pieces, tallies)
        }
      }
    }
  }

  claim if result.decision is :converted(_) {
    any convention in Convention.all {
      any pieces: List<Tally> { is_history(sheet, convention, pieces) }
    }
  }

  // Seeds that nobody counted are called ungerminated only if the sheet says that there were some.
  claim if result.decision is :converted(_) {
    every convention: Convention {
      every pieces: List<Tally> {
        if is_history(sheet, convention, pieces) { is_accounted_for(sheet, pieces) }
      }
    }
  }

  // No observation is dated before the sowing, or more than 365 days after it.
  claim if result.decision is :converted(tallies) { are_observed_during_test(sheet, tallies) }

  // No convention is overlooked.
  claim if result.decision is :converted(tallies) {
    sheet.mistake is none and every convention: Convention {
      reading = read_by(sheet, convention)
      reading.outcome is :misfit(_) or is_exactly(reading, tallies)
    }
  }

  claim if result.decision is :converted(tallies) {
    any convention in Convention.all { is_exactly(read_by(sheet, convention), tallies) }
  }

  // The readings that are reported are the sheet's own, and if they leave no doubt it's converted.
  claim if sheet.mistake is none {
    result.readings.size == Convention.all.size and every at, convention in Convention.all {
      result.readings[at] == read_by(sheet, convention)
    }
  }

  claim if sheet.mistake is none { are_true_readings(sheet, result.readings) }
  claim if any chosen in result.readings { is_beyond_doubt(chosen, result.readings) } {
    result.decision is :converted(_)
  }

  if sheet.mistake is some(mistake) {
    return Verdict { readings: [], decision: :rejected(mistake) }
  }

  readings = Convention.all.map(convention => read_by(sheet, convention))
  proof true_readings_can_be_decided(sheet, readings)
  Verdict { readings, decision: decide(readings) }
}

// Whether the ruling gives guidance, and some reading fits, but none that it allows.
pub fn Verdict.contradicts(self, ruling: Ruling) -> Bool {
  claim never panics
  claim result
    == (ruling.says is :guidance(guidance)
      and any reading in @readings { reading.outcome is not :misfit(_) }
      and every reading in @readings {
        reading.outcome is :misfit(_) or not guidance.allowed.has(reading.convention)
      })

  :guidance(guidance) = ruling.says else return false
  conventions = @conventions()
  not conventions.is_empty() and not conventions.any(convention => guidance.allowed.has(convention))
}

// Judges a sheet again, with a ruling's guidance as further evidence. `unruled` is its verdict
// without one.
pub fn judge_under(
  ruling_id: Str,
  guidance: Guidance,
  sheet: Sheet,
  take unruled: Verdict,
) -> Verdict {
  proved require sheet.mistake is not none or sheet.is_sound()
  proved require judge(sheet) returns _ and unruled == judge(sheet)
  claim never panics
  claim result.decision is not :written_off

  // If the analyst did follow a convention that's allowed, a converted sheet's tallies are the true
  // ones. And there is something that could have happened.
  claim if result.decision is :converted(_) {
    sheet.mistake is none and any convention in guidance.allowed {
      any pieces: List<Tally> { is_history(sheet, convention, pieces) }
    }
  }

  claim if result.decision is :converted(tallies) {
    every convention in guidance.allowed {
      every pieces: List<Tally> {
        if is_history(sheet, convention, pieces) {
          division.is_regrouping(sheet.trays, pieces, tallies)
            and (guidance.are_leftovers_ungerminated or is_accounted_for(sheet, pieces))
        }
      }
    }
  }

  claim if result.decision is :converted(tallies) { are_observed_during_test(sheet, tallies) }

  // If the readings that are allowed leave no doubt, it is converted.
  claim if any chosen in (old unruled).readings {
    is_beyond_doubt_under(guidance, chosen, (old unruled).readings)
  } {
    result.decision is :converted(_)
  }

  // Guidance that allows a reading that fits changes no sheet that was converted without it.
  claim if (old unruled).decision is :converted(_) and any reading in (old unruled).readings {
    reading.outcome is not :misfit(_) and guidance.allowed.has(reading.convention)
  } {
    result.decision == (old unruled).decision
  }

  if sheet.mistake is not none { return unruled }
  readings = unruled.readings.map(reading => read_under(ruling_id, guidance, reading))
  proof true_readings_can_be_decided(sheet, unruled.readings)
  Verdict { readings, decision: decide(readings) }
}

fn read_under(ruling_id: Str, guidance: Guidance, reading: Reading) -> Reading {
  if reading.fits() and not guidance.allowed.has(reading.convention) {
    return Reading { ..reading, outcome: :misfit("ruling {ruling_id} doesn't allow it") }
  }

  if guidance.are_leftovers_ungerminated and reading.outcome is :exact(tallies, _) {
    return Reading { ..reading, outcome: :exact(tallies, none) }
  }

  reading
}

fn decide(readings: [Reading]) -> Decision {
  // Exact readings have the same trays and dates, so `doubt` can say where two of them differ.
  proved require every one in readings {
    every other in readings { are_comparable(one, other) }
  }

  claim never panics
  claim result is not :written_off

  // A sheet is converted only when some reading gives its observations, and all that fit agree.
  claim if result is :converted(tallies) {
    any reading in readings { is_exactly(reading, tallies) } and every reading in readings {
      reading.outcome is :misfit(_) or is_exactly(reading, tallies)
    }
  }

  claim if result is :converted(_) {
    every reading in readings { reading.outcome is not :exact(_, some(_)) }
  }

  // If they do agree and leave no seed unexplained, it is converted.
  claim if any chosen in readings { is_beyond_doubt(chosen, readings) } { result is :converted(_) }

  first = readings.first_where(reading => reading.fits()) else return :rejected("no reading fits")
  :exact(tallies, _) = first.outcome else return :ambiguous(doubt(first, first))
  if readings.first_where(other => other.fits() and not gives(other, tallies)) is some(rival) {
    return :ambiguous(doubt(first, rival))
  }

  for reading in readings {
    if reading.outcome is :exact(_, some(shortfall)) { return :rejected(shortfall) }
  }

  :converted(tallies)
}

fn gives(reading: Reading, tallies: [Tally]) -> Bool {
  reading.outcome is :exact(found, _) and found == tallies
}

// The claims don't use `gives`, so that a slip in it can't make them true.
spec fn is_exactly(reading: Reading, tallies: [Tally]) -> Bool {
  match reading.outcome {
    :exact(found, _) => found == tallies
    :misfit(_) | :inexact(_) => false
  }
}

// Whether there's a reading for each convention, and each is true of the sheet's histories.
spec fn are_true_readings(sheet: Sheet, readings: [Reading]) -> Bool {
  readings.size == Convention.all.size and every at, reading in readings {
    Int(reading.convention) == at and match reading.outcome {
      :misfit(_) => every pieces: List<Tally> { not is_history(sheet, reading.convention, pieces) }
      :inexact(_) => true
      :exact(tallies, shortfall) => is_certain(sheet, reading.convention, tallies)
        and is_shortfall(sheet, reading.convention, shortfall)
    }
  }
}

spec fn are_observed_during_test(sheet: Sheet, tallies: [Tally]) -> Bool {
  every tally in tallies {
    every found in tally.observations { is_during_test(found.date, sheet.sown_on) }
  }
}

spec fn is_beyond_doubt(chosen: Reading, readings: [Reading]) -> Bool {
  chosen.outcome is :exact(_, none) and every other in readings {
    other.outcome is :misfit(_) or other.outcome == chosen.outcome
  }
}

spec fn is_beyond_doubt_under(guidance: Guidance, chosen: Reading, readings: [Reading]) -> Bool {
  guidance.allowed.has(chosen.convention)
    and chosen.outcome is :exact(tallies, _)
    and every other in readings {
      if guidance.allowed.has(other.convention) and other.outcome is not :misfit(_) {
        is_exactly(other, tallies)
          and (guidance.are_leftovers_ungerminated or other.outcome is :exact(_, none))
      }
    }
}

// Says where two readings that fit first differ, or why one of them is inexact.
fn doubt(one: Reading, other: Reading) -> Text {
  proved require one.fits() and other.fits() and are_comparable(one, other)
  proved require if one.outcome is :exact(tallies, _) { not is_exactly(other, tallies) }
  claim never panics

  for reading in [one, other] {
    if reading.outcome is :inexact(reason) { return "by {reading.convention.name}, {reason}" }
  }

  (:exact(ones, _), :exact(others, _)) =
    (one.outcome, other.outcome) else panic("both readings fit")
  for at, tally in ones {
    invariant every done in 0..at { ones[done] == others[done] }

    for line, found in tally.observations {
      rival = others[at].observations[line]
      if found != rival {
        return "tray {tally.label} on {found.date} has {found.describe()} by "
          + "{one.convention.name} but {rival.describe()} by {other.convention.name}"
      }
    }
  }

  panic("the readings of one sheet have the same trays and dates, so an observation differs")
}
