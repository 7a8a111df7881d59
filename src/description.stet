// Reads the text that describes a machine. README.md gives the format.
import ./fields { Fields, parse_core, parse_cores, problem }
import ./machine {
  Chore, ChoreKind, ControlLoop, CoreCount, Hold, Machine, Mobility, Request, Urgency, Work,
}
import ./nanos { Time }
import ./schedule { Schedule }
import ./tick

pub data Mistake { line_number: Int, message: Text }

const byte_order_mark: [u8; 3] = [0xef, 0xbb, 0xbf]

// An editor may start a new line at any of these, but a comment would run on past it.
const other_line_breaks: List<Text> = ["\r", "\u{b}", "\u{c}", "\u{85}", "\u{2028}", "\u{2029}"]

// These look like a space or like nothing, but would join the next flag to a name.
fn is_blank_character(c: Char) -> Bool {
  Int(c) is 0xa0 | 0x1680 | 0x2000..=0x200b | 0x202f | 0x205f | 0x2060 | 0x3000 | 0xfeff
}

pub fn parse(input: [u8]) -> Machine {
  var parser = Parser {}, line_number = 0
  for line in (input.strip_prefix(byte_order_mark) else input).split('\n') {
    line_number += 1
    parser.add_line(line) catch e { fail Mistake { line_number, message: e.message } }
  }

  parser.machine else fail Mistake { line_number, message: "the 'machine' line is missing" }
}

type Parser { machine: Machine? = none, names: Set<Text> = Set() }

const work_fields: List<Text> = ["every", "at", "until", "cost"]
const chore_fields = work_fields + ["on", "pinned", "moves-to"]

// The words that can begin a line, and the fields and flags that each kind of line can have.
table Keyword | has_name: Bool | fields: List<Text> {
  machine     | false          | ["cores", "quiet", "run", "tick", "tick-cost"]
  loop        | false          | work_fields + ["within"]
  irq         | true           | chore_fields
  timer       | true           | chore_fields + ["needs-tick"]
  worker      | true           | chore_fields
  request     | true           | work_fields + ["to", "can-wait", "merges"]
  call        | true           | work_fields
  hold        | true           | ["for", "at", "until"]
}

// Every field that can follow a name. One of them takes the name's place if it's left out.
const item_fields = Keyword.all.filter(each => each.has_name).flat_map(each => each.fields)

fn Parser.add_line(edit self, line: [u8]) {
  words = words_of(line)
  keyword = read_keyword(words.first() else return)
  @check_position(keyword)
  name = if keyword.has_name { @read_name(words.get(1)) } else { "" }
  @add(keyword, name, Fields(words[1 + Int(keyword.has_name)..], keyword.fields))
}

// Returns the words that come before any comment. It refuses a character that would make the line
// mean something other than what an editor shows.
fn words_of(line: [u8]) -> List<Str> {
  if other_line_breaks.any(each => line.trim().contains(each)) {
    fail problem("a line has to end with LF or CR LF, and this one has another kind of break")
  }

  (before_comment, _) = line.cut('#')
  text = before_comment.utf8() else fail problem("the line isn't UTF-8")
  if text.chars.first_where(is_blank_character) is some(c) {
    fail problem("U+{Int(c).hex(4).upper_ascii()} looks blank, but isn't a plain space or a tab")
  }

  text.words().list()
}

fn read_keyword(word: Str) -> Keyword {
  if Keyword.from_name(word) is some(keyword) { return keyword }
  names = Keyword.all.map(keyword => keyword.name)
  last = names.size - 1
  fail problem("expected {names[..last].join(", ")} or {names[last]}, not '{word}'")
}

// Refuses a kind of line that can't follow those that have been read.
fn Parser.check_position(self, keyword: Keyword) {
  machine = @machine else {
    if keyword != :machine { fail problem("the 'machine' line has to come first") }
    return
  }

  if keyword == :machine or (keyword == :loop and machine.control_loop is not none) {
    fail problem("there's already a '{keyword.name}' line")
  }
}

// Returns the line's name, which no later line can then have.
fn Parser.read_name(edit self, word: Str?) -> Str {
  from word

  name = word else fail problem("the name is missing")
  if item_fields.any(field => field == name) {
    fail problem("the name is missing, and the field '{name}' is in its place")
  }

  if name.chars.any(c => c.is_unsafe_to_print()) { fail problem("the name can't be printed") }
  if @names.has(name) { fail problem("the name '{name}' is already used") }
  @names.add(name)
  name
}

// The line has passed `check_position`, so it's the machine's exactly if there's no machine yet.
fn Parser.add(edit self, keyword: Keyword, name: Str, line: Fields) {
  edit machine = @machine else {
    @machine = read_machine(line)
    return
  }

  core_count = machine.core_count
  match keyword {
    :machine => panic("there's already a machine")
    :loop => machine.control_loop = read_loop(line)
    :irq => machine.chores.push(read_chore(name, :irq, line, core_count))
    :timer => {
      kind: ChoreKind = if line.flag("needs-tick") { :tick_timer } else { :timer }
      machine.chores.push(read_chore(name, kind, line, core_count))
    }
    :worker => machine.chores.push(read_chore(name, :worker, line, core_count))
    :request => machine.requests.push(read_request(name, line, core_count))
    :call => machine.calls.push(read_work(name, line))
    :hold => machine.holds.push(read_hold(name, line))
  }
}

fn read_machine(line: Fields) -> Machine {
  count = line.word("cores")
  core_count =
    CoreCount.of(count.parse_digits(10) else fail bad_count(count)) else fail bad_count(count)
  described = Machine {
    core_count,
    quiet_core: parse_core(line.word("quiet"), core_count),
    duration: line.span("run"),
    tick_period: line.span("tick"),
    tick_cost: line.span("tick-cost"),
  }

  if described.tick_cost > described.tick_period {
    fail problem("'tick-cost' is longer than 'tick', so no core could keep up")
  }

  described
}

fn bad_count(word: Str) -> fields.Problem {
  problem("'cores' needs a number from 2 to {machine.max_cores}, not '{word}'")
}

fn read_loop(line: Fields) -> ControlLoop {
  period = line.span("every")
  first = line.optional_time("at") else 0
  until = line.optional_time("until")
  cost = line.span("cost")
  within = line.optional_time("within") else period
  if within > period { fail problem("'within' is longer than 'every'") }
  if cost > within {
    fail problem("'cost' is longer than 'within', which is at most 'every'")
  }

  check_until(first, until)
  ControlLoop { schedule: Schedule { first, period, until }, cost, within }
}

fn read_work(name: Str, line: Fields) -> Work {
  at = line.optional_time("at")
  period = line.optional_span("every")
  until = line.optional_time("until")
  cost = line.span("cost")
  if at is none and period is none {
    fail problem("expected 'every' or 'at', to say when it runs")
  }

  if period is some(gap) and cost > gap {
    fail problem("'cost' is longer than 'every', so no core could keep up")
  }

  if until is not none and period is none { fail problem("'until' needs 'every'") }
  first = at else 0
  check_until(first, until)
  Work { name, schedule: Schedule { first, period, until }, cost }
}

fn read_chore(name: Str, kind: ChoreKind, line: Fields, core_count: CoreCount) -> Chore {
  core = parse_core(line.word("on"), core_count)

  // Neither is the default, since a wrong guess would move work that mustn't be moved.
  mobility: Mobility = match (line.flag("pinned"), line.optional_word("moves-to")) {
    (true, none) => :pinned
    (false, some(cores)) => :moves_to(parse_cores(cores, core_count))
    else => fail problem("expected either 'pinned' or 'moves-to'")
  }

  Chore { work: read_work(name, line), kind, core, mobility }
}

fn read_request(name: Str, line: Fields, core_count: CoreCount) -> Request {
  targets = parse_cores(line.word("to"), core_count)
  urgency: Urgency = match (line.flag("can-wait"), line.flag("merges")) {
    (false, false) => :at_once
    (true, false) => :can_wait
    (true, true) => :merges
    (false, true) => fail problem("'merges' needs 'can-wait'")
  }

  Request { work: read_work(name, line), targets, urgency }
}

fn read_hold(name: Str, line: Fields) -> Hold {
  word = line.word("for")
  reason = tick.Reason.from_name(word)
    else fail problem("'for' needs task, timer, profiler or clock, not '{word}'")
  from = line.optional_time("at") else 0
  until = line.optional_time("until")
  check_until(from, until)
  Hold { name, reason, from, until }
}

fn check_until(at: Time, until: Time?) {
  if until is some(end) and end <= at { fail problem("'until' has to be later than 'at'") }
}
