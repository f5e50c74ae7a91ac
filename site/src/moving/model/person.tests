// A person who makes each edit that the checklist lists.
import ../../dns/records { Record }
import ../../writing/instructions
import ../plan { Plan }

// The new panel after each step.
pub fn followed(made: Plan, start: [Record]) -> List<List<Record>> {
  var panel: List<Record> = start, found = List<List<Record>>()
  for index in 0..made.steps.size {
    for change in instructions.edits(made, index) {
      record = change.record()
      at = panel.find_where(other => other.name == record.name and other.value == record.value)
      expect (at is none) == (change is :add(_))
      if at is some(there) { _ = panel.remove(there) }
      if change is not :remove(_) { panel.push(record) }
    }

    found.push(panel)
  }

  found
}

pub fn contents(panel: [Record]) -> List<Text> {
  panel.map(r => "{r.name} {r.ttl else 14_400} {r.value.kind()} {r.value.for_panel()}").sorted()
}
