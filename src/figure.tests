fn figure(text: Str) -> Figure { Figure.parse(text) else panic("that's a figure") }

test "a figure keeps its places and its percent sign" {
  text = each("0", "12", "12.0", "12.05", "100%", "0.5%", "1000000000")
  expect figure(text).describe() == text
}

test "a spreadsheet's long fraction is rounded to six places" {
  expect figure("33.333333333333336").describe() == "33.333333"
  expect figure("56.99999999999999").describe() == "57.000000"
  expect figure("66.66666666666667 %").as_percentage(30, :nearest) == Span.exactly(20)
}

test "anything else isn't a figure" {
  expect Figure.parse(each("", "%", "-1", "+1", "1.", ".5", "1,000", "1e2", "1.2.3", "5%%", "x"))
    is none
  expect Figure.parse(each("1000000001", "99999999999999999999999", "1.0000000x")) is none
}

test "a count is whole, has no percent sign, and fits the tray" {
  expect figure(each("12", "12.0")).as_count(12) == Span.exactly(12)
  expect figure(each("12.5", "12%", "51")).as_count(50).is_empty()
}

test "a percentage can mean one count, several or none" {
  expect figure("46").as_percentage(50, :nearest) == Span.exactly(23)
  expect figure("33").as_percentage(30, :nearest) == Span.exactly(10)
  expect figure("12").as_percentage(200, :nearest) == Span { least: 23, most: 25 }
  expect figure("12.0").as_percentage(200, :nearest) == Span.exactly(24)
  expect figure(each("45", "101")).as_percentage(50, :nearest).is_empty()
}

test "a final result may have been rounded either way" {
  expect figure("90").as_percentage(400, :up_or_down) == Span { least: 357, most: 363 }
  expect figure("90").as_percentage(100, :up_or_down) == Span.exactly(90)
}

// Writes the percentage by long division, to the nearest last digit.
fn percentage(count: Int, seeds: Int, places: Int) -> Text {
  var digits = 100 * count / seeds, rest = 100 * count % seeds
  for _ in 0..places {
    digits = 10 * digits + 10 * rest / seeds
    rest = 10 * rest % seeds
  }

  if 2 * rest >= seeds { digits += 1 }
  scale = Int(10).pow(places)
  if places == 0 { "{digits}" } else { "{digits / scale}.{(digits % scale).zero_pad(places)}" }
}

test "however many places a percentage has, it can mean the count that it came from" {
  places = each(0..=15)
  for seeds in 1..=400 {
    for count in 0..=seeds {
      written = figure(percentage(count, seeds, places))
      for rounding in Rounding.all {
        meant = written.as_percentage(seeds, rounding)
        expect meant.has(count) and (places == 0 or meant.is_exact())
      }
    }
  }
}
