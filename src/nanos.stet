// Simulated time. It's counted in whole nanoseconds, so that every sum is exact.

// About 31 years. The sum of several such times still fits in an Int.
pub const max_time = 1_000_000_000_000_000_000

// A moment since the start of the run, or a length of time that may be zero.
pub type Time = Int where 0 <= it <= max_time

// A length of time that isn't zero.
pub type Span = Int where 1 <= it <= max_time

pub table Unit | suffix: Str | nanos: Span {
  nanosecond   | "ns"        | 1
  microsecond  | "us"        | 1_000
  millisecond  | "ms"        | 1_000_000
  second       | "s"         | 1_000_000_000
  minute       | "min"       | 60_000_000_000
  hour         | "h"         | 3_600_000_000_000
}

const number_chars = ascii_set("0123456789.")

// Reads a time such as "250us" or "1.5s". Returns none unless it's a whole number of nanoseconds
// and at most `max_time`.
pub fn parse(word: Str) -> Time? {
  number_end = word.skip(0, number_chars)
  unit = try Unit.all.first_where(each => each.suffix == word[number_end..])
  (whole, fraction) = word[..number_end].cut('.')
  whole_nanos = try (try whole.parse_digits(10)).checked_mul(unit.nanos)
  digits = fraction else return Time.of(whole_nanos)
  Time.of(try whole_nanos.checked_add(try fraction_nanos(digits, unit)))
}

// Returns what the digits after a decimal point are worth, if that's a whole number of nanoseconds.
fn fraction_nanos(digits: Str, unit: Unit) -> Int? {
  if digits.is_empty() { return none }
  var nanos = 0
  for digit in reverse digits.bytes {
    tenths = Int(try digit.to_digit(10)) * unit.nanos + nanos
    if tenths % 10 != 0 { return none }
    nanos = tenths / 10
  }

  nanos
}

// Writes a time in microseconds, as in "1,250.000". Nothing is rounded, so a column of these adds
// up exactly.
pub fn micros_text(nanos: i128) -> Text {
  require nanos >= 0

  var text = ".{Int(nanos % 1000).zero_pad(3)}", whole = nanos / 1000
  while whole >= 1000 {
    text = ",{Int(whole % 1000).zero_pad(3)}{text}"
    whole /= 1000
  }

  "{whole}{text}"
}

// Writes `part` as a percentage of `whole`, rounded to four places.
pub fn percent_text(part: i128, whole: Span) -> Text {
  require part >= 0

  millionths = (part * 1_000_000 + whole / 2) / whole
  "{millionths / 10_000}.{Int(millionths % 10_000).zero_pad(4)}%"
}
