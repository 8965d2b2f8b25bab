// A converted tray, as the new database wants it.
import time { Date }
import ./figure { Seeds }

// The seeds that were newly found on one date.
pub data Observation { date: Date, healthy: Seeds, abnormal: Seeds, dead: Seeds }

pub fn Observation.seeds(self) -> Int { Int(@healthy) + @abnormal + @dead }

pub spec fn Observation.found(self, category: Int) -> Int {
  match category {
    0 => @healthy
    1 => @abnormal
    else => @dead
  }
}

pub fn Observation.describe(self) -> Text { "{@healthy} healthy/{@abnormal} abnormal/{@dead} dead" }

// No code can make a tray that loses a seed or gains one. `parts` has the labels of the trays that
// it was divided into.
pub data Tally {
  label: Text,
  sown: Seeds,
  observations: List<Observation>,
  ungerminated: Seeds,
  parts: List<Text> = [],
} where observations.sum(observation => observation.seeds()) + ungerminated == sown

// The seeds of one category that were new on each date.
pub spec fn Tally.column(self, category: Int) -> [Int] {
  @observations.map(observation => observation.found(category))
}

pub spec fn Tally.total(self, category: Int) -> Int {
  if category == 3 { @ungerminated } else { @column(category).sum() }
}

pub spec fn have_same_dates(ones: [Observation], others: [Observation]) -> Bool {
  ones.size == others.size and every at, one in ones { one.date == others[at].date }
}

// Whether two tallies are the same, apart from their counts.
pub spec fn Tally.is_like(self, other: Tally) -> Bool {
  @label == other.label
    and @sown == other.sown
    and @parts == other.parts
    and have_same_dates(@observations, other.observations)
}

pub spec fn are_alike(ones: [Tally], others: [Tally]) -> Bool {
  ones.size == others.size and every at, one in ones { one.is_like(others[at]) }
}

// Returns the seeds in each category, over all of these trays.
pub fn grand_totals(tallies: [Tally]) -> [Int; 4] {
  var healthy = 0, abnormal = 0, dead = 0
  for tally in tallies {
    for observation in tally.observations {
      healthy += observation.healthy
      abnormal += observation.abnormal
      dead += observation.dead
    }
  }

  [healthy, abnormal, dead, tallies.sum(tally => Int(tally.ungerminated))]
}
