// The sections of the printed plan.
import unicode { Align }
import ./machine { Chore, Core, Machine }
import ./nanos { micros_text, percent_text }
import ./placement
import ./workload { kind_of }

// Lists the chores that began on the quiet core, and where each one is now.
pub fn placement_section(machine: Machine, cores: [Core]) -> Text {
  var rows = List<List<Text>>()
  for i, chore in machine.chores {
    if chore.core != machine.quiet_core { continue }
    rows.push([chore.work.name, kind_of(chore.kind).label, decision(chore, cores[i])])
  }

  table_text("Placement", ["name", "kind", "decision"], rows, [])
}

fn decision(chore: Chore, core: Core) -> Text {
  if core != chore.core { return "moved to core {core}" }
  match chore.mobility {
    :pinned => "stays: it's pinned"
    :moves_to(_) => "stays: no other core is allowed"
  }
}

pub fn load_section(machine: Machine, cores: [Core]) -> Text {
  before = placement.loads(machine, placement.first_cores(machine))
  after = placement.loads(machine, cores)
  var rows = List<List<Text>>()
  for core in 0..machine.core_count {
    if core == machine.quiet_core { continue }
    added = after[core] - before[core]
    var row: List<Text> = ["{core}", micros_text(added)]
    for load in [before[core], added, after[core]] {
      row.push(percent_text(load, machine.duration))
    }

    if after[core] > machine.duration { row.push("OVERLOADED") }
    rows.push(row)
  }

  headings: List<Text> = ["core", "added (us)", "before", "added", "after"]
  table_text("Load on the other cores", headings, rows, [Align.right; 5])
}

fn table_text(
  title: Str,
  take headings: List<Text>,
  take rows: List<List<Text>>,
  alignments: [Align],
) -> Text {
  if rows.is_empty() { return "{title}\n  none\n" }
  rows.insert(0, headings)
  var text = "{title}\n"
  for line in unicode.format_table(rows, alignments).lines() { text.add("  {line}\n") }
  text
}
