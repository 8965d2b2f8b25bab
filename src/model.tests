// Grows random trays, writes them down as an analyst would, and compares the conversion with what
// really happened, and with a model that tries every history. The model calls none of the program.
import random { Rng }
import ./conversion
import ./rulings { read_rulings }
import ./samples { Entry, read_entries, rulings_csv }

// The healthy, abnormal and dead seeds that were new on a day of March 2026.
data Line { day: Int, found: [Int; 3] }

// `parent` is the label of the tray that this one was divided from, and `moved` went to its parts.
data Place { label: Int, parent: Int?, seeds: Int, moved: Int = 0 }

data History { place: Place, lines: List<Line> }

fn History.totals(self) -> [Int; 4] {
  var totals = [0, 0, 0, @place.seeds - @place.moved]
  for line in @lines {
    for category, count in line.found {
      totals[category] += count
      totals[3] -= count
    }
  }

  totals
}

// What was written for a figure, a line, a tray and a sheet. The figure 12.50 has the digits 1250.
data Number { digits: Int, places: Int, has_sign: Bool }
data WrittenLine { day: Int, cells: [Number?; 3] }
data Written { place: Place, lines: List<WrittenLine>, left: Number? }
data Page { trays: List<Written>, final: [Number?; 4] }

fn Number.scale(self) -> Int { Int(10).pow(@places) }

// Returns how far the figure is from the true percentage, in steps of its last digit.
fn Number.error(self, count: Int, seeds: Int) -> F64 {
  (F64(100 * count * @scale()) / F64(seeds) - F64(@digits)).abs()
}

data Way { is_running: Bool, is_percent: Bool }

const ways = [0, 1, 2, 3].map(code => Way { is_running: code % 2 == 1, is_percent: code >= 2 })

// Adds a tray that's counted on `first_day` or later, and any parts that it's divided into.
fn grow(edit rng: Rng, edit truth: List<History>, seeds: Int, parent: Int?, first_day: Int) {
  is_divided = truth.size < 5 and rng.below(4) == 0
  line_count = if is_divided { rng.below(3) } else { 1 + rng.below(4) }
  var lines = List<Line>(), day = first_day + rng.below(2)
  for _ in 0..line_count {
    lines.push(Line { day, found: [0; 3] })
    day += 1 + rng.below(2)
  }

  moved = if is_divided { 1 + rng.below(seeds) } else { 0 }
  var left = seeds - moved
  for category in 0..3 {
    for edit line in lines {
      if rng.below(3) > 0 { line.found[category] = rng.below(left + 1) }
      left -= line.found[category]
    }
  }

  if not is_divided and rng.below(2) == 0 {
    lines[rng.below(line_count)].found[rng.below(3)] += left
  }

  label = truth.size
  var uncounted = if is_divided { moved + left } else { 0 }
  truth.push(History { place: Place { label, parent, seeds, moved: uncounted }, lines })
  while uncounted > 0 {
    part = if rng.below(2) == 0 { uncounted } else { 1 + rng.below(uncounted) }
    grow(edit rng, edit truth, part, label, lines.last()?.day else first_day)
    uncounted -= part
  }
}

fn grow_sheet(edit rng: Rng, most_trays: Int, sizes: [Int]) -> List<History> {
  var truth = List<History>()
  for _ in 0..=rng.below(most_trays) {
    seeds = sizes[rng.below(sizes.size)]
    grow(edit rng, edit truth, seeds, none, 1)
  }

  rng.shuffle(edit truth)
  truth
}

// How often an analyst writes decimal places and percent signs, in fourths.
data Hand { decimals: Int, signs: Int }

fn Hand.zero(self, edit rng: Rng) -> Number {
  places = if rng.below(4) < @decimals { [1, 1, 2, 6][rng.below(4)] } else { 0 }
  Number { digits: 0, places, has_sign: rng.below(4) < @signs }
}

fn Way.write(self, edit rng: Rng, hand: Hand, count: Int, seeds: Int) -> Number {
  zero = hand.zero(edit rng)
  if not @is_percent {
    return Number { ..zero, digits: count * zero.scale(), has_sign: false }
  }

  // A tie goes either way.
  Number { ..zero, digits: (200 * count * zero.scale() + seeds - rng.below(2)) / (2 * seeds) }
}

fn write_down(edit rng: Rng, histories: [History]) -> Page {
  way = ways[rng.below(4)]
  hand = Hand { decimals: [0, 0, 1, 4][rng.below(4)], signs: [0, 0, 1, 4][rng.below(4)] }
  var page = Page { trays: [], final: [none; 4] }
  for history in histories {
    seeds = history.place.seeds
    var tray = Written { place: history.place, lines: [], left: none }, so_far = [0; 3]
    for line in history.lines {
      var cells: [Number?; 3] = [none; 3]
      for category, found in line.found {
        so_far[category] += found
        count = if way.is_running { so_far[category] } else { found }
        if found > 0 or rng.below(4) == 0 {
          cells[category] = way.write(edit rng, hand, count, seeds)
        }
      }

      tray.lines.push(WrittenLine { day: line.day, cells })
    }

    if rng.below(2) == 0 {
      // A divided tray's zero is the same as a blank, so it may have a sign whatever the way.
      tray.left = if history.place.moved > 0 {
        hand.zero(edit rng)
      } else {
        way.write(edit rng, hand, history.totals()[3], seeds)
      }
    }

    page.trays.push(tray)
  }

  sown = page.sown()
  for category in 0..4 {
    zero = hand.zero(edit rng)
    share = 100 * zero.scale() * histories.sum(history => history.totals()[category])
    digits = if rng.below(2) == 0 { share / sown } else { share.ceil_div(sown) }
    if rng.below(3) == 0 { page.final[category] = Number { ..zero, digits } }
  }

  page
}

fn Page.sown(self) -> Int { @trays.sum(tray => tray.place.seeds - tray.place.moved) }

fn Page.miscopy(edit self, edit rng: Rng) {
  var number = Hand { decimals: 1, signs: 1 }.zero(edit rng)
  number.digits = rng.below(30 * number.scale())
  edit tray = @trays[rng.below(@trays.size)]
  match rng.below(6) {
    0 => @final[rng.below(4)] = number
    1 => if tray.place.moved == 0 { tray.left = number }
    else => if not tray.lines.is_empty() {
      tray.lines[rng.below(tray.lines.size)].cells[rng.below(3)] = number
    }
  }
}

fn Way.could_write(self, count: Int, seeds: Int, number: Number) -> Bool {
  if not @is_percent {
    return not number.has_sign and count * number.scale() == number.digits
  }

  number.digits <= 100 * number.scale() and number.error(count, seeds) <= 0.5
}

fn histories_of(tray: Written, way: Way) -> List<History> {
  lines = tray.lines.map(line => Line { day: line.day, found: [0; 3] })
  var histories: List<History> = [History { place: tray.place, lines }]
  for at, line in tray.lines {
    for category, cell in line.cells {
      number = cell else continue
      var meanings = List<Int>(), longer = List<History>()
      for count in 0..=tray.place.seeds {
        if way.could_write(count, tray.place.seeds, number) { meanings.push(count) }
      }

      for history in histories {
        totals = history.totals()
        for meaning in meanings {
          count = if way.is_running { meaning - totals[category] } else { meaning }
          if count < 0 or count > totals[3] { continue }
          var next = history
          next.lines[at].found[category] = count
          longer.push(next)
        }
      }

      histories = two_of_each(longer, history => history.totals())
    }
  }

  if tray.place.moved > 0 { return histories.filter(history => history.totals()[3] == 0) }
  left = tray.left else return histories
  histories.filter(history => way.could_write(history.totals()[3], tray.place.seeds, left))
}

// Later figures can't tell apart histories that have the same totals, and two make a sheet
// ambiguous.
fn two_of_each<T: Copy>(items: [T], totals: fn(T) -> [Int; 4]) -> List<T> {
  var seen = Map<[Int; 4], Int>(), kept = List<T>()
  for item in items {
    edit count = seen.get_or_insert(totals(item), 0)
    count += 1
    if count <= 2 { kept.push(item) }
  }

  kept
}

fn sheet_totals(histories: [History]) -> [Int; 4] {
  var totals = [0; 4]
  for history in histories {
    for category, total in history.totals() { totals[category] += total }
  }

  totals
}

fn Page.allows_total(self, category: Int, total: Int) -> Bool {
  number = @final[category] else return true
  number.error(total, @sown()) < 1.0
}

// Returns the sets of observations that could have been written this way as this page.
fn explanations(page: Page, way: Way) -> List<List<History>> {
  var sheets: List<List<History>> = [[]]
  for tray in page.trays {
    histories = histories_of(tray, way)
    longer = sheets.flat_map(earlier => histories.map(history => earlier + [history]))
    sheets = two_of_each(longer, sheet => sheet_totals(sheet))
  }

  sheets.filter(sheet => [0, 1, 2, 3].all(at => page.allows_total(at, sheet_totals(sheet)[at])))
}

// Whether the final result could be true with no seeds left over.
fn Page.may_have_none_left(self) -> Bool {
  var most = [0; 3]
  for total in 0..=@sown() {
    for category in 0..3 {
      if @allows_total(category, total) { most[category] = total }
    }
  }

  @allows_total(3, 0) and most.sum() >= @sown()
}

fn Page.is_short(self, histories: [History]) -> Bool {
  for at, history in histories {
    noted = @trays[at].left?.digits else 0
    if history.totals()[3] > 0 and noted == 0 { return @may_have_none_left() }
  }

  false
}

fn commas(numbers: [Int]) -> Text { numbers.map(number => "{number}").join(",") }

// Returns the label of the tray that a tray's seeds were sown in.
fn sown_in(place: Place, histories: [History]) -> Int {
  parent = histories.first_where(other => other.place.label == place.parent) else return place.label
  sown_in(parent.place, histories)
}

// Returns the totals that tests.csv should have, and the rows of trays.csv and observations.csv.
fn show(histories: [History]) -> Text {
  var trays = "", observations = ""
  for history in histories {
    Place { label, parent, seeds, .. } = history.place
    if parent is not none { continue }
    family = histories.filter(other => sown_in(other.place, histories) == label)
    parts = family.filter(part => part != history).map(part => "{part.place.label}").join(" ")
    trays.add("S,{label},{parts},{seeds},{commas(sheet_totals(family))}\n")
    for day in 1..=31 {
      lines = family.flat_map(part => part.lines.filter(line => line.day == day))
      if lines.is_empty() { continue }
      found = [0, 1, 2].map(category => lines.sum(line => line.found[category]))
      observations.add("S,{label},2026-03-{day.zero_pad(2)},{commas(found)}\n")
    }
  }

  totals = sheet_totals(histories)
  "{totals.sum()},{commas(totals)}\n{trays}{observations}"
}

// What became of a sheet, whether it fits each of the ways, and the effect of any ruling.
data Result { outcome: Text, fits: List<Bool>, effect: Text = "" }

fn model(page: Page) -> Result { weigh(page, ways.map(way => explanations(page, way)), false) }

// `by_way` has the explanations that are believed, for each of the ways.
fn weigh(page: Page, by_way: [List<List<History>>], may_be_short: Bool) -> Result {
  found = by_way.flat_map(sheets => sheets)
  outcome = if found.is_empty() {
    "no reading fits"
  } else if by_way.any(sheets => sheets.size > 1) or found.any(one => show(one) != show(found[0])) {
    "ambiguous"
  } else if not may_be_short and found.any(one => page.is_short(one)) {
    "short"
  } else {
    show(found[0])
  }

  Result { outcome, fits: by_way.map(sheets => not sheets.is_empty()) }
}

// What a ruling can say that the analyst wrote, and the positions of the ways that it allows.
table Wrote           | allows: List<Int> {
  new_counts          | [0]
  running_counts      | [1]
  new_percentages     | [2]
  running_percentages | [3]
  new                 | [0, 2]
  running             | [1, 3]
  counts              | [0, 1]
  percentages         | [2, 3]
  anything            | [0, 1, 2, 3]
  unusable            | [0, 1, 2, 3]
}

data Ruling { wrote: Wrote, is_ungerminated: Bool }

fn Ruling.row(self) -> Text {
  wrote = if @wrote is :anything { "" } else { @wrote.name }
  has_leftovers = @is_ungerminated and @wrote is not :unusable  // Or the row would be faulty.
  "R,S,,,,{wrote},{if has_leftovers { "ungerminated" } else { "" }}"
}

fn Result.is_converted(self) -> Bool { @outcome.contains(",") }

fn ruled_model(page: Page, ruling: Ruling) -> Result {
  var by_way = ways.map(way => explanations(page, way))
  plain = weigh(page, by_way, false)
  if ruling.wrote is :unusable {
    if plain.is_converted() { return plain }
    return Result { ..plain, outcome: "written off", effect: "written_off" }
  }

  for at, edit sheets in by_way {
    if not ruling.wrote.allows.has(at) { sheets.clear() }
  }

  ruled = weigh(page, by_way, ruling.is_ungerminated)
  if plain.fits.has(true) and not ruled.fits.has(true) {
    return Result { ..plain, effect: "contradicts" }
  }

  Result {
    ..ruled,
    effect: if ruled.is_converted() and not plain.is_converted() { "settled" } else { "" },
  }
}

fn Number.text(self) -> Text {
  fraction = if @places > 0 { ".{(@digits % @scale()).zero_pad(@places)}" } else { "" }
  "{@digits / @scale()}{fraction}{if @has_sign { "%" } else { "" }}"
}

fn cells(numbers: [Number?]) -> Text {
  numbers.map(cell => cell.map(number => number.text()) else "").join(",")
}

// Takes the page through the program, from the input tables to the output tables.
fn convert(page: Page, ruling: Ruling? = none) -> Result {
  var trays = List<Text>(), counts = List<Text>()
  for tray in page.trays {
    Place { label, parent, seeds, .. } = tray.place
    trays.push("{label},{seeds},{cells([tray.left])},{parent.map(from => "{from}") else ""}")
    for line in tray.lines { counts.push("{label},day {line.day},{cells(line.cells)}") }
  }

  sheets = read_entries([
    Entry {
      row: "S,L,Ann,2026-02-28,{cells(page.final)}",
      trays: trays.join("; "),
      counts: counts.reversed().join("; "),
    },
  ])

  var rows = Map<Text, Text>()
  rulings = ruling.map(given => read_rulings(rulings_csv(given.row()), sheets))
  for file in conversion.convert(sheets, none, rulings).files {
    rows[file.name] = file.contents.cut('\n').1 else ""
  }

  outcome = if not rows["ambiguous.csv"].is_empty() {
    "ambiguous"
  } else if rows["rejected.csv"].contains("nothing accounts for") {
    "short"
  } else if not rows["rejected.csv"].is_empty() {
    rows["rejected.csv"].trim_prefix("S,Ann,").trim()
  } else if rows["tests.csv"] == "S,L,Ann,2026-02-28,,,written_off,,,,,\n" {
    "written off" + rows["conventions.csv"]
  } else {
    rows["tests.csv"].trim_prefix("S,L,Ann,2026-02-28,,,converted,")
  }

  Result {
    outcome: outcome + rows["trays.csv"] + rows["observations.csv"],
    fits: rows["readings.csv"].lines().map(row => row.split(',').get(2) == "yes"),
    effect: if ruling is none { "" } else { rows["ruled_sheets.csv"].trim_prefix("S,R,").trim() },
  }
}

test "an honest sheet is never converted into something that didn't happen" {
  set_time_limit(120s)
  var rng = random.new(1), converted = 0, regrouped = 0
  for _ in 0..3000 {
    truth = grow_sheet(edit rng, 4, [3, 25, 30, 50, 100, 100, 200, 400])
    outcome = convert(write_down(edit rng, truth)).outcome
    if outcome == "ambiguous" or outcome == "short" { continue }
    expect outcome == show(truth)
    converted += 1
    if truth.any(history => history.place.moved > 0) { regrouped += 1 }
  }

  expect converted > 1000 and regrouped > 300
}

fn random_page(edit rng: Rng) -> Page {
  truth = grow_sheet(edit rng, 2, [4, 8, 25, 50, 100, 120, 200])
  var page = write_down(edit rng, truth)
  if rng.below(4) == 0 { page.miscopy(edit rng) }
  page
}

test "agrees with trying every history, even if a figure was miscopied" {
  set_time_limit(120s)
  var rng = random.new(2), outcomes = Map<(Text, Bool), Int>()
  for _ in 0..3000 {
    page = random_page(edit rng)
    expected = model(page)
    expect convert(page) == expected
    kind = if expected.is_converted() { "converted" } else { expected.outcome }
    outcomes.increment((kind, page.trays.any(tray => tray.place.moved > 0)))
  }

  // Each outcome was reached, both with a divided tray and without.
  expect outcomes.size == 8 and outcomes.all((_, count) => count >= 50)
}

// `stet test --for` gives this one new sheets each time.
test "agrees with trying every history, from any seed" (seed: u64) {
  var rng = random.new(seed)
  page = random_page(edit rng)
  expect convert(page) == model(page)
}

test "agrees with trying every history that a ruling allows" {
  set_time_limit(120s)
  var rng = random.new(3), outcomes = Map<(Text, Text), Int>()
  for _ in 0..3000 {
    page = random_page(edit rng)
    ruling = Ruling {
      wrote: Wrote.all[rng.below(Wrote.all.size)],
      is_ungerminated: rng.below(2) == 0,
    }

    expected = ruled_model(page, ruling)
    expect convert(page, ruling) == expected
    kind = if expected.is_converted() { "converted" } else { expected.outcome }
    outcomes.increment((kind, expected.effect))
  }

  // Four outcomes were reached with no effect, three with a contradiction, one by being settled and
  // one by being written off.
  expect outcomes.size == 9 and outcomes.all((_, count) => count >= 30)
}

test "agrees with trying every history, under any ruling" (seed: u64, ruling: Ruling) {
  var rng = random.new(seed)
  page = random_page(edit rng)
  expect convert(page, ruling) == ruled_model(page, ruling)
}
