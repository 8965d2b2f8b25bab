// Decides which rulings can be trusted, and what each does to the sheets that it covers.
import ./rulings { Ruling, Rulings }
import ./sheet { Sheet }
import ./verdict { Verdict, judge, judge_under }

pub type Finding = applied | contradicted | unused

pub table Effect | cell: Str {
  settled        | "settled"
  contradicts    | "contradicts"
  neither        | ""
}

pub data Ruled { verdict: Verdict, effect: Effect }

// Returns a finding for each ruling. The last sheet can discredit the first one's ruling, so this
// has to see them all before any is settled.
pub fn check_rulings(rulings: Rulings, sheets: [Sheet]) -> List<Finding> {
  proved require every sheet in sheets { sheet.mistake is not none or sheet.is_sound() }

  var findings = List.filled(rulings.listed.size, Finding.unused)
  for sheet in sheets {
    at = rulings.covering(sheet) else continue
    if findings[at] is :contradicted { continue }
    findings[at] = if judge(sheet).contradicts(rulings.listed[at]) {
      :contradicted
    } else {
      :applied
    }
  }

  findings
}

// Returns what becomes of a sheet that a ruling covers. `unruled` is its verdict without rulings.
pub fn settle(sheet: Sheet, take unruled: Verdict, ruling: Ruling, finding: Finding) -> Ruled {
  if unruled.contradicts(ruling) { return Ruled { verdict: unruled, effect: :contradicts } }
  if finding is not :applied { return Ruled { verdict: unruled, effect: :neither } }

  was_held_back = unruled.decision is not :converted(_)
  verdict = judge_under(ruling, sheet, unruled)
  is_settled = was_held_back and verdict.decision is :converted(_)
  Ruled { verdict, effect: if is_settled { :settled } else { :neither } }
}
