import bitset { BitSet }
import random
import ./nanos { Span }
import ./samples { sample_description }

const header = "machine cores 4 quiet 3 run 1s tick 1ms tick-cost 4us\n"

const every_kind = """
  # A comment, and then a blank line.

  irq camera on 3 every 2ms cost 5us moves-to 0-1  # another comment
  timer watchdog pinned cost 1us on 2 at 1ms every 4ms until 9ms
  timer budget on 3 at 20ms cost 2us pinned needs-tick
  worker writeback on 0 every 1s cost 3ms pinned
  request tlb to all every 3ms cost 2us can-wait merges
  request patch to 3 at 0s cost 9us can-wait
  request barrier to 3 at 1s cost 1us
  call log every 100ms cost 8us
  hold perf for profiler at 1ms until 2ms
  loop within 500us cost 300us until 1s at 2ms every 1ms
  """

test "every kind of line" {
  read = parse(header + every_kind)
  expect (read.core_count, read.quiet_core, read.duration) == (4, 3, 1_000_000_000)
  expect (read.tick_period, read.tick_cost) == (1_000_000, 4000)
  expect read.chores.map(chore => chore.kind) == [:irq, :timer, :tick_timer, :worker]
  expect read.chores[0].mobility == :moves_to(BitSet.of([0, 1]))

  schedule = Schedule { first: 1_000_000, period: 4_000_000, until: 9_000_000 }
  work = Work { name: "watchdog", schedule, cost: 1000 }
  expect read.chores[1] == Chore { work, kind: :timer, core: 2, mobility: :pinned }
  expect read.requests.map(request => request.urgency) == [:merges, :can_wait, :at_once]
  expect read.calls
    == [Work { name: "log", schedule: Schedule { period: 100_000_000 }, cost: 8000 }]
  expect read.holds == [Hold { name: "perf", reason: :profiler, from: 1_000_000, until: 2_000_000 }]

  updates = Schedule { first: 2_000_000, period: 1_000_000, until: 1_000_000_000 }
  expect read.control_loop == ControlLoop { schedule: updates, cost: 300_000, within: 500_000 }
}

test "the loop is optional, starts at 0, and has its whole period unless it says otherwise" {
  expect parse(header).control_loop is none

  line = each("loop every 9ns cost 9ns", "loop every 9ns cost 9ns within 9ns at 0s")
  expect parse(header + line).control_loop
    == ControlLoop { schedule: Schedule { period: 9 }, cost: 9, within: 9 }
}

test "a file that was saved on Windows" {
  text = header + every_kind
  expect parse(concat([byte_order_mark, text.replace("\n", "\r\n")])) == parse(text)
}

fn mistake_in(input: [u8]) -> Text {
  _ = parse(input) catch e { return "{e.line_number}: {e.message}" }
  "no mistake"
}

test "mistakes about the machine" {
  expect mistake_in("") == "1: the 'machine' line is missing"
  expect mistake_in("\ncall a at 0s cost 1us") == "2: the 'machine' line has to come first"
  expect mistake_in(header + header) == "2: there's already a 'machine' line"
  expect mistake_in(header.replace("quiet 3", "quiet 4"))
    == "1: expected a core from 0 to 3, not '4'"
  expect mistake_in(header.replace("1s", "0s")) == "1: 'run' can't be zero"
  expect mistake_in(header.replace("\n", " pinned")) == "1: 'pinned' doesn't belong on this line"
  expect mistake_in(header.replace("4us", "2ms"))
    == "1: 'tick-cost' is longer than 'tick', so no core could keep up"

  count = each("1", "8193", "four")
  expect mistake_in("machine cores {count}")
    == "1: 'cores' needs a number from 2 to 8192, not '{count}'"
}

test "mistakes about an item" {
  (line, message) = each(
    ("nmi a", "expected machine, loop, irq, timer, worker, request, call or hold, not 'nmi'"),
    ("irq", "the name is missing"),
    ("irq a\u{1b}b", "the name can't be printed"),
    ("irq taken", "the name 'taken' is already used"),
    ("irq a on 3 at 0s cost 1us", "expected either 'pinned' or 'moves-to'"),
    ("irq a on 3 at 0s cost 1us pinned moves-to 0", "expected either 'pinned' or 'moves-to'"),
    ("irq a on 3 at 0s cost 1us pinned can-wait", "'can-wait' doesn't belong on this line"),
    ("call a cost 1us", "expected 'every' or 'at', to say when it runs"),
    ("call a every 1us cost 2us", "'cost' is longer than 'every', so no core could keep up"),
    ("call a at 0s until 1s cost 1us", "'until' needs 'every'"),
    ("call a at 1s every 1s until 1s cost 1us", "'until' has to be later than 'at'"),
    ("request a to 3 at 0s cost 1us merges", "'merges' needs 'can-wait'"),
    ("hold a for fun", "'for' needs task, timer, profiler or clock, not 'fun'"),
    ("hold a for task at 2s until 1s", "'until' has to be later than 'at'"),
  )
  expect mistake_in("{header}hold taken for task\n{line}") == "3: {message}"
}

test "mistakes about the loop" {
  expect mistake_in("loop every 1ms cost 1us") == "1: the 'machine' line has to come first"
  expect mistake_in(header + "loop every 1ms cost 1us\n".repeat(2))
    == "3: there's already a 'loop' line"

  too_costly = "'cost' is longer than 'within', which is at most 'every'"
  (line, message) = each(
    ("loop", "'every' is missing"),
    ("loop at 1ms cost 1us", "'every' is missing"),
    ("loop every 1ms within 1us", "'cost' is missing"),
    ("loop every 0s cost 1us", "'every' can't be zero"),
    ("loop every 1ms cost 0s", "'cost' can't be zero"),
    ("loop every 1ms cost 300us within 1001us", "'within' is longer than 'every'"),
    ("loop every 1ms cost 301us within 300us", too_costly),
    ("loop every 1ms cost 1001us", too_costly),
    ("loop every 1ms cost 1us within 0s", too_costly),
    ("loop every 1ms cost 1us at 1s until 1s", "'until' has to be later than 'at'"),
    ("loop every 1ms cost 1us pinned", "'pinned' doesn't belong on this line"),
    ("call a every 1ms cost 1us within 1ms", "'within' doesn't belong on this line"),
  )
  expect mistake_in(header + line) == "2: {message}"
}

test "no field can be a name on any kind of line, and that's said before any other mistake" {
  keyword = each("irq", "timer", "worker", "request", "call", "hold")
  words = "on to for every at until cost moves-to pinned needs-tick can-wait merges".words().list()
  word = each(words)
  rest = each("", "for task", "at 0s cost 1us", "on 9 on 9 nonsense")
  expect mistake_in("{header}{keyword} {word} {rest}")
    == "2: the name is missing, and the field '{word}' is in its place"
}

// How each kind of line begins, and all of its fields, as README.md gives them.
const line_forms: List<(Text, Text)> = [
  ("machine", "cores 4,quiet 3,run 1s,tick 1ms,tick-cost 4us"),
  ("loop", "every 1ms,at 0s,until 1s,cost 1us,within 1ms"),
  ("irq a", "on 3,every 1ms,at 0s,until 1s,cost 1us,pinned,moves-to 0"),
  ("timer a", "on 3,every 1ms,at 0s,until 1s,cost 1us,pinned,moves-to 0,needs-tick"),
  ("worker a", "on 3,every 1ms,at 0s,until 1s,cost 1us,pinned,moves-to 0"),
  ("request a", "to 3,every 1ms,at 0s,until 1s,cost 1us,can-wait,merges"),
  ("call a", "every 1ms,at 0s,until 1s,cost 1us"),
  ("hold a", "for task,at 0s,until 1s"),
]

test "the leftmost stray word on any line is reported, whatever is missing or has no value" {
  (start, form) = each(line_forms)
  var rng = random.new(u64(each(0..20))), parts = form.split(',').map(part => "{part}")
  keys = parts.map(part => "{part.cut(' ').0}")

  // These are the other kinds' fields, and all the values and names.
  strays = line_forms
    .flat_map(
      ((other, fields)) => "{other} {fields}".replace(",", " ").words().map(word => "{word}")
    )
    .filter(word => not keys.has(word))
  for stray in strays {
    rng.shuffle(edit parts)
    count = rng.below(parts.size + 1)
    at = rng.below(count + 1)
    var line = copy parts[..count]
    if rng.chance(0.5) { line.insert(rng.between(at, count), "later") }
    line.insert(at, stray)
    if count < parts.size and rng.chance(0.5) { line.push(parts[count].cut(' ').0) }  // No value.
    earlier = if start == "machine" { "\n" } else { header }
    expect mistake_in("{earlier}{start} {line.join(" ")}")
      == "2: '{stray}' doesn't belong on this line"
  }
}

test "any other word is a good name" {
  name = each(
    "pinned-camera",
    "Merges",
    "tick",
    "clock",
    "total",
    "cores",
    "all",
    "irq",
    "o",
    "loop",
    "within",
  )
  expect parse("{header}hold {name} for clock").holds[0].name == name
}

test "only a comment may have bytes that aren't UTF-8" {
  expect mistake_in(concat([header, "# caf", [u8(0xe9)]])) == "no mistake"
  expect mistake_in(concat([header, "irq caf", [u8(0xe9)]])) == "2: the line isn't UTF-8"
}

test "a comment that ends with a lone CR doesn't hide the next line" {
  expect mistake_in(header + "# The camera\rirq camera on 3 every 2ms cost 5us pinned\n")
    == "2: a line has to end with LF or CR LF, and this one has another kind of break"
}

// The endings are all that Unicode says must break a line.
test "however its lines end, a description is read whole or refused" {
  ending = each("\n", "\r\n", "\r", "\u{b}", "\u{c}", "\u{85}", "\u{2028}", "\u{2029}")
  seed = u64(each(0..100))
  plain = sample_description(seed)
  var rng = random.new(seed), text = ""
  for line in plain.lines() {
    text.add(line)
    if rng.chance(0.5) { text.add(" # a comment") }
    text.add(if rng.chance(0.5) { ending } else { "\n" })
  }

  if ending.ends_with("\n") or mistake_in(text) == "no mistake" {
    expect parse(text) == parse(plain)
  }
}

const blank_codes = """
  U+00A0 U+1680 U+2000 U+2001 U+2002 U+2003 U+2004 U+2005 U+2006 U+2007 U+2008 U+2009 U+200A
  U+200B U+202F U+205F U+2060 U+3000 U+FEFF
  """

fn char_for(code: Str) -> Char {
  number = code.trim_prefix("U+").parse_digits(16) else panic("it isn't a code")
  Char.of(u32(number)) else panic("it isn't a character")
}

fn looks_blank(code: Str) -> Text { "{code} looks blank, but isn't a plain space or a tab" }

test "a blank character is refused anywhere outside a comment, and changes nothing inside one" {
  code = each(blank_codes.words().list())
  text = header + every_kind
  plain = parse(text)
  for at in 0..=text.size {
    earlier = text[..at].split('\n').list()
    changed = "{text[..at]}{char_for(code)}{text[at..]}"
    if earlier[earlier.size - 1].has('#') or (at == 0 and code == "U+FEFF") {
      expect parse(changed) == plain
    } else {
      expect mistake_in(changed) == "{earlier.size}: {looks_blank(code)}"
    }
  }
}

test "a line's first blank character is reported, ahead of any mistake in its words" {
  codes = blank_codes.words().list()
  (first, second) = (each(codes), each(codes))
  words = each("", "nmi", "machine", "irq on", "irq a\u{1b}b", "call a b", "loop at 1 at")
  expect mistake_in("{header}{words} {char_for(first)} {char_for(second)}")
    == "2: {looks_blank(first)}"
}

test "only one byte order mark can open a file" {
  expect mistake_in("\u{feff}\u{feff}{header}") == "1: {looks_blank("U+FEFF")}"
}

// The harm, stated without the list: a space of any sort that makes a flag part of the name.
test "no space in Unicode hides a flag, and any other printable character can be in a name" {
  blanks = blank_codes.words().map(char_for)
  for number in 0..=0x10ffff {
    c = Char.of(u32(number)) else continue
    if c.is_space() {
      text = "{header}timer a{c}needs-tick on 3 at 0s cost 1us pinned"
      if mistake_in(text) == "no mistake" { expect parse(text).chores[0].kind == :tick_timer }
    } else if not (blanks.has(c) or c.is_unsafe_to_print() or c == '#') {
      expect parse("{header}hold a{c}b\tfor clock").holds[0].name == "a{c}b"
    }
  }
}

test "damaged input is read or refused, and never panics" (position: u16, new_byte: u8?) {
  var input = concat([header, every_kind])
  index = Int(position) % input.size
  if new_byte is some(byte) { input[index] = byte } else { input.truncate(index) }
  _ = mistake_in(input)
}

// The proofs and the model both start from what's been read, so neither would notice a field that
// was misread. This writes a random machine down, and reads it back.
test "a machine reads back as it was written" {
  var rng = random.new(u64(each(0..500)))
  core_count = rng.between(2, 200)
  tick_cost = rng.between(1, 9000)
  var written = Machine {
    core_count,
    quiet_core: rng.below(core_count),
    duration: any_span(edit rng),
    tick_period: tick_cost + rng.below(9000),
    tick_cost,
  }

  var text = line_of(edit rng, "machine", [
    "cores {core_count}",
    "quiet {written.quiet_core}",
    "run {written.duration}ns",
    "tick {written.tick_period}ns",
    "tick-cost {tick_cost}ns",
  ])
  for i in 0..rng.below(12) { text.add(write_item(edit rng, edit written, "item{i}")) }
  if rng.chance(0.5) { text.add(write_loop(edit rng, edit written)) }
  expect parse(text) == written
}

test "any line without its name is refused, whatever the order of its fields" {
  var rng = random.new(u64(each(0..1000))), written = parse(header)
  line = write_item(edit rng, edit written, name: "")
  first_field = line.words().list()[1]
  expect mistake_in(header + line)
    == "2: the name is missing, and the field '{first_field}' is in its place"
}

// Adds a random item to the machine, and returns its line.
fn write_item(edit rng: random.Rng, edit written: Machine, name: Str) -> Text {
  (work, when) = any_work(edit rng, name)
  numbers = List.filled_by(rng.between(1, 4), _ => Size(rng.below(written.core_count)))
  cores = BitSet.of(numbers)
  list = numbers.map(core => "{core}").join(",")
  match rng.below(7) {
    0 => {
      written.calls.push(work)
      line_of(edit rng, "call {name}", when)
    }
    1 => {
      reason = tick.Reason.all[rng.below(4)]
      Schedule { first, until, .. } = work.schedule
      written.holds.push(Hold { name, reason, from: first, until })
      times = when.filter(field => field.starts_with("at") or field.starts_with("until"))
      line_of(edit rng, "hold {name}", times + ["for {reason.name}"])
    }
    2 | 3 => {
      urgency = Urgency.all[rng.below(3)]
      written.requests.push(Request { work, targets: cores, urgency })
      flags: List<Text> = match urgency {
        :at_once => []
        :can_wait => ["can-wait"]
        :merges => ["can-wait", "merges"]
      }

      line_of(edit rng, "request {name}", when + ["to {list}"] + flags)
    }
    else => {
      kind = ChoreKind.all[rng.below(4)]
      core = rng.below(written.core_count)
      is_pinned = rng.chance(0.5)
      written.chores.push(Chore {
        work,
        kind,
        core,
        mobility: if is_pinned { :pinned } else { :moves_to(cores) },
      })

      (keyword, flag) = if kind == :tick_timer { ("timer", "needs-tick") } else { (kind.name, "") }
      place: Text = if is_pinned { "pinned" } else { "moves-to {list}" }
      line_of(edit rng, "{keyword} {name}", when + ["on {core}", place, flag])
    }
  }
}

// Gives the machine a random loop, and returns its line, or nothing if the draw doesn't repeat.
fn write_loop(edit rng: random.Rng, edit written: Machine) -> Text {
  (work, when) = any_work(edit rng, "")
  period = work.schedule.period else return ""
  within = rng.between(work.cost, period)
  written.control_loop = ControlLoop { schedule: work.schedule, cost: work.cost, within }
  line_of(edit rng, "loop", when + ["within {within}ns"])
}

// Returns some work, and the fields that describe it.
fn any_work(edit rng: random.Rng, name: Str) -> (Work, List<Text>) {
  cost = any_span(edit rng)
  var schedule = Schedule {}, when: List<Text> = ["cost {cost}ns"]
  repeats = rng.chance(0.7)
  if not repeats or rng.chance(0.5) {
    schedule.first = any_span(edit rng) - 1
    when.push("at {schedule.first}ns")
  }

  if repeats {
    period = cost + any_span(edit rng) - 1
    schedule.period = period
    when.push("every {period}ns")
  }

  if repeats and rng.chance(0.5) {
    until = schedule.first + any_span(edit rng)
    schedule.until = until
    when.push("until {until}ns")
  }

  (Work { name, schedule, cost }, when)
}

fn any_span(edit rng: random.Rng) -> Span { 1 + rng.below(10.pow(rng.below(18))) }

fn line_of(edit rng: random.Rng, start: Str, take parts: List<Text>) -> Text {
  rng.shuffle(edit parts)
  "{start} {parts.join(" ")}\n"
}
