// A converted tray, as the new database wants it.
import time { Date }
import ./figure { Seeds }

// The seeds that were newly found on one date.
pub data Observation { date: Date, healthy: Seeds, abnormal: Seeds, dead: Seeds }

pub fn Observation.seeds(self) -> Int { Int(@healthy) + @abnormal + @dead }

pub fn Observation.describe(self) -> Text { "{@healthy} healthy/{@abnormal} abnormal/{@dead} dead" }

// No code can make a tray that loses a seed or gains one.
pub data Tally { label: Text, sown: Seeds, observations: List<Observation>, ungerminated: Seeds }
  where observations.sum(observation => observation.seeds()) + ungerminated == sown

// Returns the tray's seeds in each category.
pub fn Tally.totals(self) -> [Int; 4] {
  [
    @observations.sum(observation => Int(observation.healthy)),
    @observations.sum(observation => Int(observation.abnormal)),
    @observations.sum(observation => Int(observation.dead)),
    @ungerminated,
  ]
}
