// Decides which rulings can be trusted, and what each does to the sheets that it covers.
import ./division
import ./history { is_history }
import ./reading { Convention }
import ./rulings { Ruling, Rulings }
import ./sheet { Sheet }
import ./tally { Tally }
import ./verdict { Verdict, judge, judge_under }

pub type Finding = applied | contradicted | unused | ineffective

pub table Effect | cell: Str {
  settled        | "settled"
  contradicts    | "contradicts"
  written_off    | "written_off"
  neither        | ""
}

pub data Ruled { verdict: Verdict, effect: Effect }

// A ruling's finding, and how many sheets it has covered and settled so far.
pub data RulingCheck { finding: Finding, covered: Int = 0, settled: Int = 0 }

pub fn RulingCheck.add(edit self, effect: Effect) {
  @covered += 1
  if effect is :settled { @settled += 1 }
}

// Returns a finding for each ruling. The last sheet can discredit the first one's ruling, so this
// has to see them all before any is settled.
pub fn check_rulings(rulings: Rulings, sheets: [Sheet]) -> List<Finding> {
  proved require every sheet in sheets { sheet.mistake is not none or sheet.is_sound() }

  // A ruling is unused if it covers no sheet, and contradicted if any that it covers contradicts
  // it.
  claim result.size == rulings.listed.size and every at, finding in result {
    (finding is :unused) == every sheet in sheets { rulings.covering(sheet) != at }
      and (finding is :contradicted) == any sheet in sheets {
        rulings.covering(sheet) == at and judge(sheet).contradicts(rulings.listed[at])
      }
  }

  // An unusable ruling is never contradicted.
  claim every at, ruling in rulings.listed {
    if ruling.says is :unusable { result[at] is not :contradicted }
  }

  // A ruling is ineffective just when it's a sheet's own, and calls a converted sheet unusable.
  claim every at, ruling in rulings.listed {
    (result[at] is :ineffective) == any sheet in sheets {
      rulings.covering(sheet) == at
        and ruling.says is :unusable
        and ruling.scope is :sheet(_)
        and judge(sheet).decision is :converted(_)
    }
  }

  // A sheet that has its own unusable ruling is written off, or that ruling is to be looked at.
  claim every sheet in sheets {
    every at, ruling in rulings.listed {
      if ruling.says is :unusable and ruling.scope == :sheet(sheet.id) and result[at] is :applied {
        settle(sheet, judge(sheet), ruling, result[at]).verdict.decision is :written_off
      }
    }
  }

  var findings = List.filled(rulings.listed.size, Finding.unused)
  for done, sheet in sheets {
    invariant every at, finding in findings {
      (finding is :unused) == every seen in 0..done { rulings.covering(sheets[seen]) != at }
    }

    invariant every at, finding in findings {
      (finding is :contradicted) == any seen in 0..done {
        rulings.covering(sheets[seen]) == at and judge(sheets[seen]).contradicts(rulings.listed[at])
      }
    }

    invariant every at, ruling in rulings.listed {
      (findings[at] is :ineffective) == any seen in 0..done {
        rulings.covering(sheets[seen]) == at and is_ineffective(ruling, judge(sheets[seen]))
      }
    }

    at = rulings.covering(sheet) else continue
    if findings[at] is :contradicted | :ineffective { continue }
    findings[at] = finding_from(rulings.listed[at], judge(sheet))
  }

  findings
}

// Returns what one sheet shows of the ruling that covers it. `unruled` is its verdict without
// rulings.
fn finding_from(ruling: Ruling, unruled: Verdict) -> Finding {
  if unruled.contradicts(ruling) { return :contradicted }
  if is_ineffective(ruling, unruled) { :ineffective } else { :applied }
}

// A sheet's own unusable ruling is meant to write off that very sheet, and can't if it's converted.
// An analyst's is only meant for those that are held back.
fn is_ineffective(ruling: Ruling, unruled: Verdict) -> Bool {
  ruling.says is :unusable and ruling.scope is :sheet(_) and unruled.decision is :converted(_)
}

// Returns what becomes of a sheet that a ruling covers. `unruled` is its verdict without rulings.
pub fn settle(sheet: Sheet, take unruled: Verdict, ruling: Ruling, finding: Finding) -> Ruled {
  proved require sheet.mistake is not none or sheet.is_sound()
  proved require judge(sheet) returns _ and unruled == judge(sheet)
  claim never panics

  // A ruling never overrules the figures: something that could have been written as this sheet
  // gives its tallies.
  claim if result.verdict.decision is :converted(tallies) {
    any convention in Convention.all {
      any pieces: List<Tally> {
        is_history(sheet, convention, pieces)
          and division.is_regrouping(sheet.trays, pieces, tallies)
      }
    }
  }

  // So does everything that could have been, unless an applied ruling excludes its convention.
  claim if result.verdict.decision is :converted(tallies) {
    every convention: Convention {
      every pieces: List<Tally> {
        if is_history(sheet, convention, pieces) and not is_excluded(convention, ruling, finding) {
          division.is_regrouping(sheet.trays, pieces, tallies)
        }
      }
    }
  }

  // A sheet that's converted without rulings is converted alike.
  claim if judge(sheet).decision is :converted(_) {
    result.verdict.decision == judge(sheet).decision
  }

  // A ruling changes nothing if it isn't applied, or if this sheet contradicts it.
  spec is_in_force = finding is :applied and not judge(sheet).contradicts(ruling)
  claim if not is_in_force { result.verdict == judge(sheet) }

  // Otherwise guidance has the sheet judged again, so all that `judge_under` claims holds of it.
  claim if is_in_force and ruling.says is :guidance(guidance) {
    result.verdict == judge_under(ruling.id, guidance, sheet, judge(sheet))
  }

  // A sheet is written off just when it was held back and an applied ruling calls it unusable.
  claim (result.verdict.decision is :written_off)
    == (ruling.says is :unusable
      and finding is :applied
      and judge(sheet).decision is not :converted(_))

  // Calling a sheet unusable neither gets it converted nor changes a reading.
  claim if ruling.says is :unusable {
    result.effect is :written_off | :neither and result.verdict.readings == judge(sheet).readings
  }

  // The effect that's reported is what happened.
  claim (result.effect is :contradicts) == judge(sheet).contradicts(ruling)
    and (result.effect is :written_off) == (result.verdict.decision is :written_off)
    and (result.effect is :settled)
      == (result.verdict.decision is :converted(_) and judge(sheet).decision is not :converted(_))

  if unruled.contradicts(ruling) { return Ruled { verdict: unruled, effect: :contradicts } }
  if finding is not :applied { return Ruled { verdict: unruled, effect: :neither } }

  was_held_back = unruled.decision is not :converted(_)
  match ruling.says {
    :guidance(guidance) => {
      verdict = judge_under(ruling.id, guidance, sheet, unruled)
      is_settled = was_held_back and verdict.decision is :converted(_)
      Ruled { verdict, effect: if is_settled { :settled } else { :neither } }
    }
    :unusable if was_held_back => Ruled {
      verdict: Verdict { ..unruled, decision: :written_off },
      effect: :written_off,
    }

    // No ruling takes observations away, so a sheet that's converted isn't written off.
    :unusable => Ruled { verdict: unruled, effect: :neither }
  }
}

spec fn is_excluded(convention: Convention, ruling: Ruling, finding: Finding) -> Bool {
  finding is :applied
    and ruling.says is :guidance(guidance)
    and not guidance.allowed.has(convention)
}
