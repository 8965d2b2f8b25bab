// Reads what the laboratory knows of sheets beyond their figures, and finds the ruling for each.
import sorted { SortedMap }
import time { Date }
import unicode
import ./reading { Convention }
import ./rows { BadTable, Row, each_row }
import ./sheet { Mistake, Sheet }

pub data Ruling { id: Text, allowed: List<Convention>, are_leftovers_ungerminated: Bool = false }

// The days of sowing that an analyst's ruling covers, as day numbers. Both ends are included.
data Period { first: Int, last: Int }

// An analyst's periods, which never overlap, by their last days.
type Calendar = SortedMap<Int, Entry>
data Entry { period: Period, position: Size }

// The maps lead to positions in `listed`.
pub type Rulings {
  pub readonly listed: List<Ruling> = [],
  by_sheet: Map<Text, Size> = Map(),
  by_analyst: Map<Text, Calendar> = Map(),  // By the key of the name.
}

// Fails at the first faulty row.
pub fn read_rulings(text: Str, sheets: [Sheet]) -> Rulings {
  sheet_ids = Set.of(sheets.map(sheet => sheet.id))
  var rulings = Rulings {}, ids = Set<Text>()
  each_row("rulings.csv", text, "ruling,sheet,analyst,from,to,wrote,leftovers", row => {
    {
      ruling = read_ruling(row)
      if not ids.add(ruling.id) {
        fail Mistake { message: "ruling {ruling.id} is listed twice" }
      }

      rulings.add(ruling, read_scope(row, sheet_ids))
    } catch e {
      fail BadTable { message: row.locate(e.message) }
    }
  })

  rulings
}

fn read_ruling(row: Row) -> Ruling {
  id = row.optional_text("ruling") else fail Mistake { message: "the ruling has no id" }
  wrote = row.text("wrote")
  allowed = Convention.all.filter(convention => is_meant(convention, wrote.lower_ascii()))
  if allowed.is_empty() {
    fail Mistake {
      message: "wrote isn't a convention, new, running, counts or percentages: '{wrote}'",
    }
  }

  leftovers = row.text("leftovers")
  if leftovers.lower_ascii() is not "" | "ungerminated" {
    fail Mistake { message: "leftovers isn't blank or ungerminated: '{leftovers}'" }
  }

  Ruling { id, allowed, are_leftovers_ungerminated: not leftovers.is_empty() }
}

fn is_meant(convention: Convention, word: Str) -> Bool {
  match word {
    "" => true
    "new" => convention.style is :new
    "running" => convention.style is :running
    "counts" => not convention.is_percent
    "percentages" => convention.is_percent
    else => word == convention.name
  }
}

type Scope = sheet(id: Text) | analyst(name: Text, period: Period)

fn read_scope(row: Row, sheet_ids: Set<Text>) -> Scope {
  period = read_period(row)
  match (row.optional_text("sheet"), row.optional_text("analyst")) {
    (some(id), none) => {
      if not sheet_ids.has(id) { fail Mistake { message: "sheet '{id}' isn't in sheets.csv" } }
      if period != all_days {
        fail Mistake { message: "a sheet's ruling can't have a date" }
      }

      :sheet(id)
    }
    (none, some(name)) => :analyst(name, period)
    else => fail Mistake { message: "a ruling needs a sheet or an analyst, and not both" }
  }
}

const all_days = Period { first: Int.min_value(), last: Int.max_value() }

fn read_period(row: Row) -> Period {
  var period = all_days
  if not row.text("from").is_empty() { period.first = row.date("from").day_number() }
  if not row.text("to").is_empty() { period.last = row.date("to").day_number() }
  if period.first > period.last { fail Mistake { message: "from is after to" } }
  period
}

fn Rulings.add(edit self, take ruling: Ruling, scope: Scope) {
  match scope {
    :sheet(id) => {
      if @by_sheet.get(id) is some(other) {
        fail Mistake { message: "sheet {id} already has ruling {@listed[other].id}" }
      }

      @by_sheet[id] = @listed.size
    }
    :analyst(name, period) => {
      edit calendar = @by_analyst.get_or_insert(unicode.name_key(name), SortedMap.new())
      if find_overlap(calendar, period) is some(other) {
        fail Mistake { message: "{name} already has ruling {@listed[other].id} on one of its days" }
      }

      _ = calendar.put(period.last, Entry { period, position: @listed.size })
    }
  }

  @listed.push(ruling)
}

// Returns the position of a ruling that has a day in this period.
fn find_overlap(calendar: Calendar, period: Period) -> Size? {
  next = (try calendar.iter().at_least(period.first).next()).value
  if next.period.first <= period.last { next.position } else { none }
}

// Returns the position of the ruling that covers a sheet. Its own comes before its analyst's.
pub fn Rulings.covering(self, sheet: Sheet) -> Size? {
  if @by_sheet.get(sheet.id) is some(own) { return own }
  day = (try sheet.sown_on).day_number()
  calendar = try @by_analyst.get(unicode.name_key(sheet.analyst))
  find_overlap(calendar, Period { first: day, last: day })
}
