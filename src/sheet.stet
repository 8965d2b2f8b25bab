// A counting sheet as its analyst wrote it, before anyone has decided what the figures mean.
import time { Date }
import ./figure { Figure, Seeds, max_seeds }

// Arrays with an item for each category are in this order. Counts have only the first three.
pub type Category = healthy | abnormal | dead | ungerminated

pub const ungerminated = Int(Category.ungerminated)

// The percentage of a whole sheet's seeds in each category, where it's given.
pub type Percentages = [Figure?; 4]

// One line of a sheet. A blank means that nothing new was found.
pub data Count { date: Date, figures: [Figure?; 3] }

pub data Tray {
  label: Text,
  seeds: Seeds,
  ungerminated: Figure? = none,  // What was left at the end, if the analyst said.
  counts: List<Count> = [],      // In order of date, with no date twice.
  divided_from: Text? = none,
  root: Size = 0,    // The position of the tray that these seeds were sown in.
  moved: Seeds = 0,  // How many seeds went to this tray's parts.
}

pub fn Tray.is_divided(self) -> Bool { @moved > 0 }

pub data Sheet {
  id: Text,
  lot: Text = "",
  analyst: Text = "",
  sown_on: Date? = none,  // Only a sheet with a mistake has none.
  final: Percentages = [none; 4],
  trays: List<Tray> = [],
  retest_of: Text? = none,  // As it was written.
  // The test that a retest leads back to, if every link on the way is sound.
  original: Text? = none,
  mistake: Text? = none,  // With one, the other fields may be incomplete.
}

// A fault that spoils only the sheet that it belongs to.
pub data Mistake { message: Text }

// Keeps only the first mistake, since later ones often follow from it.
pub fn Sheet.note_mistake(edit self, message: Str) {
  if @mistake is none { @mistake = message }
}

pub fn Sheet.seeds_sown(self) -> Int {
  @trays.sum(tray => if tray.divided_from is none { Int(tray.seeds) } else { 0 })
}

// The seeds that didn't go to the tray's parts.
pub spec fn Tray.kept(self) -> Int { @seeds - @moved }

pub spec fn seeds_sown_in(trays: [Tray]) -> Int {
  trays.sum(tray => if tray.divided_from is none { Int(tray.seeds) } else { 0 })
}

// The positions of a tray that was sown and of all its parts.
pub spec fn family(trays: [Tray], root: Int) -> [Int] {
  range_list(0, trays.size).filter(at => trays[at].root == root)
}

// Whether each seed that was sown stays in just one tray of its family.
pub spec fn are_traced(trays: [Tray]) -> Bool {
  trays.sum(tray => tray.kept()) == seeds_sown_in(trays)
    and every tray in trays {
      tray.moved <= tray.seeds
        and tray.root < trays.size
        and (tray.moved == 0 or tray.ungerminated is none)
    }
    and every root in 0..trays.size {
      if trays[root].divided_from is none {
        family(trays, root).sum(at => trays[at].kept()) == trays[root].seeds
      }
    }
}

pub spec fn Tray.is_in_order(self) -> Bool {
  every at in 1..@counts.size { @counts[at - 1].date < @counts[at].date }
}

// Whether a date is that of the sowing, or at most 365 days after it.
pub spec fn is_during_test(date: Date, sown_on: Date?) -> Bool {
  sown_on is some(start) and start <= date and date.day_number() - start.day_number() <= 365
}

pub spec fn are_counted_during_test(trays: [Tray], sown_on: Date?) -> Bool {
  every tray in trays {
    every count in tray.counts { is_during_test(count.date, sown_on) }
  }
}

// What holds of every sheet that has no mistake.
pub spec fn Sheet.is_sound(self) -> Bool {
  are_sound(@trays) and are_counted_during_test(@trays, @sown_on)
}

pub spec fn are_sound(trays: [Tray]) -> Bool {
  opaque
  are_traced(trays)
    and seeds_sown_in(trays) <= max_seeds
    and every tray in trays { tray.is_in_order() }
}
