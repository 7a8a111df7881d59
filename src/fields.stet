// The fields on one line of a description, such as `on 3 cost 5us pinned`. They come in any order.
import bitset { BitSet }
import ./machine { Core, CoreCount }
import ./nanos { Span, Time }

// What's wrong with a line, in words for its author.
pub data Problem { message: Text }

pub fn problem(take message: Text) -> Problem { Problem { message } }

// These stand alone. Any other field is followed by its value.
const flags: List<Text> = ["pinned", "needs-tick", "can-wait", "merges"]

pub type Fields { values: Map<Text, Text> }

// `known` has every field and flag that this kind of line can have.
pub fn Fields.new(words: [Str], known: [Text]) -> Fields {
  var values = Map<Text, Text>(), at = 0
  while at < words.size {
    key = words[at]
    if not known.any(field => field == key) { fail problem("'{key}' doesn't belong on this line") }
    if values.has(key) { fail problem("'{key}' is given twice") }
    if flags.any(flag => flag == key) {
      values[key] = ""
      at += 1
    } else {
      values[key] = words.get(at + 1) else fail problem("'{key}' isn't a flag, and has no value")
      at += 2
    }
  }

  Fields { values }
}

pub fn Fields.flag(self, key: Str) -> Bool { @optional_word(key) is not none }

pub fn Fields.optional_word(self, key: Str) -> Text? { @values.get(key) }

pub fn Fields.word(self, key: Str) -> Text { @optional_word(key) else fail missing(key) }

pub fn Fields.optional_time(self, key: Str) -> Time? {
  word = try @optional_word(key)
  nanos.parse(word) else fail problem(
    "'{key}' needs a time such as 250us or 1.5s, in whole nanoseconds and at most 1000000000s, "
      + "not '{word}'"
  )
}

pub fn Fields.optional_span(self, key: Str) -> Span? {
  Span.of(try @optional_time(key)) else fail problem("'{key}' can't be zero")
}

pub fn Fields.span(self, key: Str) -> Span { @optional_span(key) else fail missing(key) }

fn missing(key: Str) -> Problem { problem("'{key}' is missing") }

pub fn parse_core(word: Str, core_count: CoreCount) -> Core {
  claim if succeeds { result < core_count }

  if word.parse_digits(10) is some(core) and core < core_count { return core }
  fail problem("expected a core from 0 to {core_count - 1}, not '{word}'")
}

// Reads `all`, or a list as Linux writes it, such as `0-2,5`.
pub fn parse_cores(word: Str, core_count: CoreCount) -> BitSet {
  if word == "all" { return BitSet().complement(core_count) }

  var cores = BitSet()
  for item in word.split(',') {
    (low, high) = item.cut('-')
    first = parse_core(low, core_count)
    last = parse_core(high else low, core_count)
    if last < first { fail problem("the range '{item}' runs backward") }
    _ = cores.add_range(first, last + 1)
  }

  cores
}
