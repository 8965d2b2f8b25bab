// The numbers that analysts wrote, and how many seeds each can stand for.

// Far beyond any real test. The limit keeps the arithmetic on percentages exact.
pub const max_seeds = 1_000_000_000

// A spreadsheet prints a third with a dozen places or more, of which the last may be noise.
const max_places = 6

pub type Seeds = Int where 0 <= it <= max_seeds

// The whole numbers from `least` to `most`. There are none if `least` is the greater.
pub data Span { least: Int, most: Int }

pub fn Span.exactly(number: Int) -> Span { Span { least: number, most: number } }

pub fn Span.has(self, number: Int) -> Bool { @least <= number <= @most }

pub fn Span.is_empty(self) -> Bool { @least > @most }

pub fn Span.is_exact(self) -> Bool { @least == @most }

pub fn Span.describe(self) -> Text {
  if @is_exact() { "{@least}" } else { "{@least} to {@most}" }
}

type Digits = Int where 0 <= it <= (max_seeds + 1) * 1_000_000
type Scale = Int where 1 <= it <= 1_000_000

// A number whose value is `digits / scale`. The scale keeps how precisely it was written, since
// 12.0 says more than 12 does.
pub data Figure {
  digits: Digits,
  scale: Scale = 1,
  has_percent_sign: Bool = false,
  // Whether it was written with more places. Two roundings can take it over half a step from the
  // truth.
  is_shortened: Bool = false,
}

pub type Rounding = nearest | up_or_down

// Reads a figure such as 12, 12.5 or 12.5%.
pub fn Figure.parse(text: Str) -> Figure? {
  (whole, fraction) = text.trim_suffix("%").trim_end().cut('.')
  var digits = Int(try Seeds.of(try whole.parse_digits(10))), scale = 1
  if fraction is some(places) {
    if places.is_empty() { return none }
    for place, byte in places.bytes {
      digit = Int(try byte.to_digit(10))
      if place < max_places {
        digits = digits * 10 + digit
        scale *= 10
      } else if place == max_places and digit >= 5 {
        digits += 1
      }
    }
  }

  is_shortened = fraction is some(places) and places.size > max_places
  Figure { digits, scale, has_percent_sign: text.ends_with("%"), is_shortened }
}

pub fn Figure.describe(self) -> Text {
  claim never panics

  var text = "{@digits / @scale}"

  // Adding the scale puts a 1 in front of the fraction, which keeps its leading zeros.
  if @scale > 1 { text.add("." + "{@scale + @digits % @scale}"[1..]) }
  if @has_percent_sign { text.add("%") }
  text
}

pub spec fn Figure.could_be_count(self, count: Int, seeds: Int) -> Bool {
  opaque

  claim if result { 0 <= count <= seeds }

  0 <= count <= seeds and count * @scale == @digits and not @has_percent_sign
}

// Reads the figure as a number of seeds, out of `seeds`.
pub fn Figure.as_count(self, seeds: Seeds) -> Span {
  claim every count: Int {
    (result.least <= count <= result.most) == @could_be_count(count, seeds)
  }

  count = @digits / @scale
  is_count = @digits % @scale == 0 and count <= seeds and not @has_percent_sign
  if is_count { Span.exactly(count) } else { no_number }
}

const no_number = Span { least: 1, most: 0 }

// Whether `count` out of `seeds` could have been written as this percentage.
spec fn rounds_to(count: Int, seeds: Int, figure: Figure, rounding: Rounding) -> Bool {
  // The distance from the true percentage, where `seeds` is one step of the last digit.
  error = count * 100 * figure.scale - figure.digits * seeds
  match rounding {
    :nearest if not figure.is_shortened => -seeds <= 2 * error <= seeds
    :nearest | :up_or_down => -seeds < error < seeds
  }
}

pub spec fn Figure.could_be_percentage(self, count: Int, seeds: Int, rounding: Rounding) -> Bool {
  opaque

  claim if result { 0 <= count <= seeds }

  0 <= count <= seeds and @digits <= 100 * @scale and rounds_to(count, seeds, self, rounding)
}

// Reads the figure as a rounded percentage of `seeds`, and returns every count that it could mean.
pub fn Figure.as_percentage(self, seeds: Seeds, rounding: Rounding) -> Span {
  claim never panics
  claim 0 <= result.least and result.most <= seeds
  claim every count: Int {
    (result.least <= count <= result.most) == @could_be_percentage(count, seeds, rounding)
  }

  hundred = 100 * @scale
  if @digits > hundred { return no_number }
  leeway = match rounding {
    :nearest if not @is_shortened => seeds / 2
    :nearest | :up_or_down => seeds - 1
  }

  middle = @digits * seeds
  Span {
    least: max((middle - leeway).ceil_div(hundred), 0),
    most: min((middle + leeway).floor_div(hundred), seeds),
  }
}
