// Drawn moves that retire some of the names, whatever they're used for, as the model judges them.
import ../../dns/aliases
import ../../dns/records { Record }
import ../../fixtures { domain, full }
import ../plan { Plan }
import ./drawing { random_retirement }
import ./name_server { ends, is_new, mail_ends, mailbox_names, reached }
import ./person { contents, followed }
import ./remembering { cached_mail_ends }

const retirement_count = 2500

fn is_removable(record: Record, made: Plan) -> Bool {
  made.move.retired.has(record.name) and record.value.kind() is "A" | "AAAA" | "CNAME" | "ALIAS"
}

test "only the last step edits a retired name's addresses and aliases, and it edits nothing else" {
  made = random_retirement(each(0..retirement_count), each(false, true))
  panels =
    followed(made, if made.move.handover is some(change) { change.panel } else { made.before() })
  last = panels.size - 1
  expect (made.steps[last].task == :remove_retired) == not made.move.retired.is_empty()
  expect panels[last] == panels[last - 1].filter(record => not is_removable(record, made))
    or made.move.retired.is_empty()

  pasted = contents(made.before().filter(record => is_removable(record, made)))
  for panel in panels[if made.move.handover is none { 0 } else { 1 }..last] {
    expect contents(panel.filter(record => is_removable(record, made))) == pasted
  }
}

test "retiring strands no other name, and no record that points at one" {
  made = random_retirement(each(0..retirement_count), each(false, true))
  (zone, after) = (made.before(), made.after())
  for record in zone.filter(r => r.value.locates() and not r.name.starts_with("_")) {
    if made.move.retired.has(record.name) { continue }
    now = ends(after, record.name)
    expect if made.move.moving.has(record.name) {
      is_new(now)
    } else {
      now == ends(zone, record.name)
    }
  }

  ready = made.stages[made.steps.size - 1]
  for name in after.filter_map(record => record.value.target()) + [domain, full("www")] {
    expect ends(after, name) == ends(ready, name)
  }
}

test "retiring loses no mail, even from a sender that remembers" {
  made = random_retirement(each(0..retirement_count), each(false, true))
  (zone, as_moved) = (made.before(), made.move.takes_mail)
  for now, stage in made.stages {
    expect aliases.faults(stage, domain) == []
    for name in mailbox_names(zone) {
      expect mail_ends(stage, name, as_moved) == mail_ends(zone, name, as_moved)
      expect as_moved or cached_mail_ends(made, name, name, 0, now) == mail_ends(zone, name)
    }

    still = reached(stage, full("mail"), as_moved)
    expect reached(zone, full("mail"), as_moved).all(end => still.has(end))
  }
}
