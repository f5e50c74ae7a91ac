// The rule for a change of name servers, after which either panel may answer for a while.
// handover.stet proposes the steps, and this judges them.
import ../dns/names { Name }
import ../dns/records { Record }
import ./edits { Edit, is_left }
import ./handover { Handover }
import ./matching { are_alike }
import ./move { Move }
import ./steps { Step, Task }

// Once it's been edited, the new panel has the old one's records with their TTLs, and no others.
// The exceptions are the domain's own NS and SOA records and the kept text, which are as they were.
pub spec fn leave_same_records(
  changes: [Edit],
  change: Handover,
  current: [Record],
  domain: Name,
) -> Bool {
  (every record in current {
    record.is_authority_of(domain) or any other: Record {
      is_left(other, change.panel, changes) and are_alike(other, record)
    }
  })
    and every record: Record {
      if record.is_authority_of(domain) or change.kept.has(record) {
        is_left(record, change.panel, changes) == change.panel.has(record)
      } else if is_left(record, change.panel, changes) {
        any other in current {
          are_alike(other, record) and (other.ttl else 14_400) == (record.ttl else 14_400)
        }
      }
    }
}

fn make_panels_match(changes: [Edit], change: Handover, current: [Record], domain: Name) -> Bool {
  claim if result { leave_same_records(changes, change, current, domain) }

  after = edits.made(changes, change.panel)
  current.all(record => record.is_authority_of(domain) or matching.has_like(after, record))
    and change.panel.all(record => not is_left_alone(record, change, domain) or after.has(record))
    and after.all(record => {
      if is_left_alone(record, change, domain) { return change.panel.has(record) }
      current.any(other => {
        are_alike(other, record) and other.lifetime() == record.lifetime()
      })
    })
}

fn is_left_alone(record: Record, change: Handover, domain: Name) -> Bool {
  record.is_authority_of(domain) or change.kept.has(record)
}

// Removals come first and TTLs last. Only what's there is removed, and the domain's own NS and SOA
// records are never edited.
pub spec fn are_in_order(changes: [Edit], panel: [Record], domain: Name) -> Bool {
  every i, change in changes {
    names.has_short_form(change.record().name, domain)
      and not change.record().is_authority_of(domain)
      and (if change is :remove(record) { panel.has(record) })
      and every earlier in changes[..i] {
        (if change is :remove(_) { earlier is :remove(_) })
          and (if earlier is :retime(_) { change is :retime(_) })
      }
  }
}

fn can_be_followed(changes: [Edit], panel: [Record], domain: Name) -> Bool {
  claim if result { are_in_order(changes, panel, domain) }

  for i, change in changes {
    record = change.record()
    if not names.can_shorten(record.name, domain) or record.is_authority_of(domain) { return false }
    is_in_place = match change {
      :remove(_) => panel.has(record) and changes[..i].all(earlier => earlier is :remove(_))
      :add(_) => changes[..i].all(earlier => earlier is not :retime(_))
      :retime(_) => true
    }

    if not is_in_place { return false }
  }

  true
}

fn is_for_handover(task: Task) -> Bool {
  task is :turn_off_dnssec | :match_panels(_) | :change_name_servers | :wait(_, :name_servers)
}

// It's at least two days, and outlasts each of the domain's own NS records in the old panel.
spec fn is_long_enough(seconds: Int, current: [Record], domain: Name) -> Bool {
  seconds >= 172_800 and every record in current {
    if record.name == domain and record.value is :name_server(_) {
      (record.ttl else 14_400) <= seconds
    }
  }
}

// What the new panel answers with once it's live, in the old panel's own words.
spec fn is_new_panel(stage: [Record], change: Handover, current: [Record], domain: Name) -> Bool {
  every record: Record {
    stage.has(record)
      == (change.kept.has(record)
        or if record.is_authority_of(domain) {
          change.panel.has(record)
        } else {
          current.has(record)
        })
  }
}

// If the name servers change, these four steps come before any other. The old panel is never
// edited, and nor is the new one from the change until its wait ends. If they stay, there's no such
// step.
pub spec fn is_safe(steps: [Step], stages: [List<Record>], move: Move) -> Bool {
  change = move.handover else return every step in steps { not is_for_handover(step.task) }
  stages.size > steps.size >= 4
    and steps[0].task == :turn_off_dnssec
    and (steps[1].task is :match_panels(changes)
      and leave_same_records(changes, change, stages[0], move.domain)
      and are_in_order(changes, change.panel, move.domain))
    and steps[2].task == :change_name_servers
    and (steps[3].task is :wait(seconds, _) and is_long_enough(seconds, stages[0], move.domain))
    and (every i, step in steps { i < 4 or not is_for_handover(step.task) })
    and stages[1] == stages[0]
    and stages[2] == stages[0]
    and is_new_panel(stages[3], change, stages[0], move.domain)
    and stages[4] == stages[3]
}

pub fn approves(steps: [Step], stages: [List<Record>], move: Move) -> Bool {
  proved require stages.size > steps.size
  claim if result { is_safe(steps, stages, move) }

  change = move.handover else return not steps.any(step => is_for_handover(step.task))
  if steps.size < handover.step_count { return false }
  :match_panels(changes) = steps[1].task else return false
  :wait(seconds, _) = steps[3].task else return false
  (current, domain) = (stages[0], move.domain)
  steps[0].task == :turn_off_dnssec
    and steps[2].task == :change_name_servers
    and not steps[handover.step_count..].any(step => is_for_handover(step.task))
    and can_be_followed(changes, change.panel, domain)
    and make_panels_match(changes, change, current, domain)
    and seconds >= handover.least_wait
    and current.all(record => {
      record.name != domain or record.value is not :name_server(_) or record.lifetime() <= seconds
    })
    and stages[1] == current
    and stages[2] == current
    and stages[3] == current.filter(r => not r.is_authority_of(domain)) + change.extras(domain)
    and stages[4] == stages[3]
}
