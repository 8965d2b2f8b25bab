// Reads what the laboratory knows of sheets beyond their figures, and finds the ruling for each.
import sorted { SortedMap }
import time { Date }
import ./names { analyst_key }
import ./reading { Convention }
import ./rows { BadTable, Row, each_row }
import ./sheet { Mistake, Sheet }

pub data Ruling { id: Text, scope: Scope, says: Statement }

// A ruling either tells how to read the sheets that it covers, or gives up on them.
pub type Statement = guidance(Guidance) | unusable

pub data Guidance { allowed: List<Convention>, are_leftovers_ungerminated: Bool = false }

// An analyst is known by the key of their name.
pub type Scope = sheet(id: Text) | analyst(key: Text, period: Period)

// The days of sowing that an analyst's ruling covers, as day numbers. Both ends are included.
pub data Period { first: Int, last: Int } where first <= last

// The positions of an analyst's rulings, by their last days.
type Calendar = SortedMap<Int, Size>

// The maps lead to positions in `listed`.
pub type Rulings {
  pub readonly listed: List<Ruling> = [],
  by_sheet: Map<Text, Size> = Map(),
  by_analyst: Map<Text, Calendar> = Map(),
}
  // No sheet has two rulings, and nor has an analyst on any day.
  claim every at, one in @listed {
    every other_at, other in @listed { at == other_at or not overlap(one.scope, other.scope) }
  }

  // The maps have every ruling, and nothing else.
  claim every at, ruling in @listed {
    match ruling.scope {
      :sheet(id) => @by_sheet.get(id) == at
      :analyst(key, period) =>
        @by_analyst.get(key) is some(calendar) and calendar.get(period.last) == at
    }
  }
  claim every id, at in @by_sheet { at < @listed.size and @listed[at].scope == :sheet(id) }
  claim every key, calendar in @by_analyst {
    calendar.is_valid() and every entry in calendar.entries() {
      entry.value < @listed.size
        and @listed[entry.value].scope is :analyst(owner, period)
        and owner == key
        and period.last == entry.key
    }
  }

spec fn overlap(one: Scope, other: Scope) -> Bool {
  match (one, other) {
    (:sheet(id), :sheet(other_id)) => id == other_id
    (:analyst(key, days), :analyst(other_key, other_days)) =>
      key == other_key and days.first <= other_days.last and other_days.first <= days.last
    else => false
  }
}

// Fails at the first faulty row.
pub fn read_rulings(text: Str, sheets: [Sheet]) -> Rulings {
  sheet_ids = Set.of(sheets.map(sheet => sheet.id))
  var rulings = Rulings {}, ids = Set<Text>()
  each_row("rulings.csv", text, "ruling,sheet,analyst,from,to,wrote,leftovers", row => {
    {
      ruling = read_ruling(row, sheet_ids)
      if not ids.add(ruling.id) {
        fail Mistake { message: "ruling {ruling.id} is listed twice" }
      }

      rulings.add(ruling)
    } catch e {
      fail BadTable { message: row.locate(e.message) }
    }
  })

  rulings
}

fn read_ruling(row: Row, sheet_ids: Set<Text>) -> Ruling {
  id = row.optional_text("ruling") else fail Mistake { message: "the ruling has no id" }
  Ruling { id, scope: read_scope(row, sheet_ids), says: read_statement(row) }
}

fn read_statement(row: Row) -> Statement {
  (wrote, leftovers) = (row.text("wrote"), row.text("leftovers"))
  if not wrote.equals_no_case_ascii("unusable") {
    return :guidance(read_guidance(wrote, leftovers))
  }

  if not leftovers.is_empty() {
    fail Mistake { message: "wrote is unusable, so leftovers has to be blank: '{leftovers}'" }
  }

  :unusable
}

fn read_guidance(wrote: Str, leftovers: Str) -> Guidance {
  word = wrote.lower_ascii()
  allowed = Convention.all.filter(convention => is_meant(convention, word))
  if allowed.is_empty() {
    fail Mistake {
      message: "wrote isn't a convention, new, running, counts, percentages or unusable: '{wrote}'",
    }
  }

  if leftovers.lower_ascii() is not "" | "ungerminated" {
    fail Mistake { message: "leftovers isn't blank or ungerminated: '{leftovers}'" }
  }

  Guidance { allowed, are_leftovers_ungerminated: not leftovers.is_empty() }
}

fn is_meant(convention: Convention, word: Str) -> Bool {
  match word {
    "" => true
    "new" => convention.style is :new
    "running" => convention.style is :running
    "counts" => not convention.is_percent
    "percentages" => convention.is_percent
    else => word == convention.name
  }
}

fn read_scope(row: Row, sheet_ids: Set<Text>) -> Scope {
  period = read_period(row)
  match (row.optional_text("sheet"), row.optional_text("analyst")) {
    (some(id), none) => {
      if not sheet_ids.has(id) { fail Mistake { message: "sheet '{id}' isn't in sheets.csv" } }
      if period != all_days {
        fail Mistake { message: "a sheet's ruling can't have a date" }
      }

      :sheet(id)
    }
    (none, some(name)) => :analyst(analyst_key(name), period)
    else => fail Mistake { message: "a ruling needs a sheet or an analyst, and not both" }
  }
}

const all_days = Period { first: Int.min_value(), last: Int.max_value() }

fn read_period(row: Row) -> Period {
  first = if row.text("from").is_empty() { all_days.first } else { row.date("from").day_number() }
  last = if row.text("to").is_empty() { all_days.last } else { row.date("to").day_number() }
  if first > last { fail Mistake { message: "from is after to" } }
  Period { first, last }
}

// Returns the position of a ruling that has a sheet, or an analyst's day, in this scope.
fn Rulings.find(self, scope: Scope) -> Size? {
  claim match result {
    some(at) => at < @listed.size and overlap(@listed[at].scope, scope)
    none => every ruling in @listed { not overlap(ruling.scope, scope) }
  }

  match scope {
    :sheet(id) => @by_sheet.get(id)
    :analyst(key, period) => {
      // An analyst's periods are apart, so the first that ends late enough is the first to begin.
      calendar = try @by_analyst.get(key)
      at = (try calendar.iter().at_least(period.first).next()).value
      if @listed[at].scope is :analyst(_, next) and next.first <= period.last { at } else { none }
    }
  }
}

fn Rulings.add(edit self, take ruling: Ruling) {
  claim fails == any earlier in old @listed { overlap(earlier.scope, (old ruling).scope) }
  claim if succeeds { @listed == old @listed + [old ruling] }

  if @find(ruling.scope) is some(at) {
    shared = if ruling.scope is :sheet(_) {
      "this sheet"
    } else {
      "this analyst on one of these days"
    }

    fail Mistake { message: "ruling {@listed[at].id} already covers {shared}" }
  }

  match ruling.scope {
    :sheet(id) => @by_sheet[id] = @listed.size
    :analyst(key, period) =>
      _ = @by_analyst.get_or_insert(key, SortedMap.new()).put(period.last, @listed.size)
  }

  @listed.push(ruling)
}

// Returns the position of the ruling that covers a sheet.
pub fn Rulings.covering(self, sheet: Sheet) -> Size? {
  claim if result is some(at) { at < @listed.size }

  // A sheet's own ruling covers it, and only if it has none does its analyst's for the day of
  // sowing.
  claim every at, ruling in @listed {
    (result == at) == match ruling.scope {
      :sheet(id) => id == sheet.id
      :analyst(key, period) => key == analyst_key(sheet.analyst)
        and sheet.sown_on is some(date)
        and period.first <= date.day_number() <= period.last
        and every other in @listed { other.scope != :sheet(sheet.id) }
    }
  }

  if @find(:sheet(sheet.id)) is some(own) { return own }
  day = (try sheet.sown_on).day_number()
  @find(:analyst(analyst_key(sheet.analyst), Period { first: day, last: day }))
}
