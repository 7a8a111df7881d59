// Reads a plan that has been printed.

pub data Printed { text: Text }

// Returns the section whose title begins with `title`.
pub fn Printed.section(self, title: Str) -> Str {
  from self

  found = @text.split_text("\n\n").first_where(part => part.starts_with(title))
  (found else panic("there's no such section")).trim_end()
}

// Returns the other sections, as they would be printed without this one.
pub fn Printed.without(self, title: Str) -> Printed {
  Printed { text: @text.replace("\n{@section(title)}\n", "") }
}

pub fn Printed.titles(self) -> List<Str> { @text.split_text("\n\n").map(part => part.cut('\n').0) }

// Returns the words on each of a section's lines, after its title and headings.
pub fn Printed.rows(self, title: Str) -> List<List<Str>> {
  from self

  @section(title).lines()[2..].map(line => line.words().list())
}

// Returns those lines with one space between words.
pub fn Printed.lines(self, title: Str) -> List<Text> { @rows(title).map(row => row.join(" ")) }

// Returns those lines in sorted order, without the total and the sentences that follow the table.
pub fn Printed.sorted_table(self, title: Str) -> List<Text> {
  @lines(title).filter(line => line.cut(' ').0 is not "total" | "The" | "It").sorted()
}

// One row of What the plan changed.
pub data Measure { name: Text, before: Text, after: Text }

pub fn Printed.comparison(self) -> List<Measure> {
  @rows("What").map(row => {
    [.., before, after] = row else panic("the row is too short")
    Measure { name: row[..row.size - 2].join(" "), before, after }
  })
}

pub fn printed_nanos(micros: Str) -> Int {
  micros.replace(",", "").replace(".", "").to_int() else panic("it isn't a time")
}

// Returns the time that a row ends with, in nanoseconds.
pub fn last_time(row: [Str]) -> Int { printed_nanos(row.last() else panic("the row is empty")) }
