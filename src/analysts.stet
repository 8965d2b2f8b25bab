// Sums up how each analyst wrote. It's for whoever follows up the ambiguous sheets or writes
// rulings, and plays no part in converting them.
import ./column { Style }
import ./names { analyst_key }
import ./verdict { Verdict }

// How many of an analyst's sheets show each style, and how many show neither for certain.
pub data Habit { analyst: Text, running: Int = 0, new: Int = 0, undecided: Int = 0 }

pub fn Habit.describe(self) -> Str {
  match (@running > 0, @new > 0) {
    (true, false) => "running totals"
    (false, true) => "new counts"
    (true, true) => "both"
    (false, false) => "unknown"
  }
}

pub type Habits { by_name: Map<Text, Habit> = Map() }

pub fn Habits.new() -> Habits { Habits {} }

// An analyst is listed by the first spelling of their name.
pub fn Habits.add(edit self, analyst: Str, verdict: Verdict) {
  if analyst.is_empty() { return }
  edit habit = @by_name.get_or_insert(analyst_key(analyst), Habit { analyst })
  match certain_style(verdict) {
    some(:running) => habit.running += 1
    some(:new) => habit.new += 1
    none => habit.undecided += 1
  }
}

pub fn Habits.list(self) -> List<Habit> { @by_name.values() }

// A sheet shows a style if all the readings that fit have it, even if the sheet is held back. One
// with a mistake has no readings.
fn certain_style(verdict: Verdict) -> Style? {
  conventions = verdict.conventions()
  style = (try conventions.first()).style
  if conventions.all(convention => convention.style == style) { style } else { none }
}
