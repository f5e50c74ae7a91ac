// Drawn changes of name servers, as the model judges them.
import ../../dns/aliases
import ../../dns/records { Record }
import ../../fixtures { domain, full }
import ../../writing/listing
import ../handover { Handover }
import ./drawing { random_change }
import ./name_server { answers, mail_ends, mailbox_names, reached }
import ./person { contents, followed }
import ./remembering { cached_mail_ends }

const change_count = 2000

fn is_own(record: Record) -> Bool {
  record.name == domain and record.value.kind() is "NS" | "SOA"
}

test "while either panel may answer, they differ only in their own records and the kept text" {
  (made, change) = random_change(each(0..change_count), each(false, true))
  panels = followed(made, change.panel)
  expected = made.before().filter(r => not is_own(r)) + change.panel.filter(is_own) + change.kept
  for panel in panels[1..4] { expect contents(panel) == contents(expected) }
  for panel in panels {
    expect change.panel.filter(is_own).all(r => panel.has(r)) and change.kept.all(r => panel.has(r))
  }

  // The later steps end where New records says, and pasting the matched panel again gives no edit.
  last = panels[panels.size - 1].filter(record => not is_own(record))
  expect contents(last) == contents(made.after().filter(record => not is_own(record)))
  expect listing.list(made).size == last.size
  again = Handover { ..change, panel: panels[1] }
  expect again.steps(made.before(), domain)[1].task == :match_panels([])
}

test "once the new panel may answer, its mail reaches what the old one's did, unless it's moved" {
  (made, change) = random_change(each(0..change_count), each(false, true))
  zone = made.before()
  for index, panel in followed(made, change.panel) {
    if index < 2 { continue }
    expect aliases.faults(panel, domain) == []
    as_moved = made.move.takes_mail and index >= 4
    for name in mailbox_names(zone) {
      expect mail_ends(panel, name, as_moved) == mail_ends(zone, name, as_moved)
    }

    now = reached(panel, full("mail"), as_moved)
    expect reached(zone, full("mail"), as_moved).all(end => now.has(end))
  }
}

test "kept text changes no other answer for a name without an underscore" {
  (made, change) = random_change(each(0..change_count), false)
  name = full(each("www", "mail", "in", "shop", "b.shop", "x.mail", "other"))
  (were, are) = (answers(made.before(), name), answers(made.before() + change.kept, name))
  expect are.filter(record => not change.kept.has(record)) == were
}

test "mail that stays isn't sent astray by what's remembered from either panel" {
  (made, _) = random_change(each(0..change_count), false)
  for name in mailbox_names(made.before()) {
    for now in 0..made.stages.size {
      expect cached_mail_ends(made, name, name, 0, now) == mail_ends(made.before(), name)
    }
  }
}
