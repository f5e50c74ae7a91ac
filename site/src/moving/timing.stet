// Puts the waiting into a move. A record lives on in caches for its TTL, so the website can't be
// switched until the old mail records have expired everywhere.
import ../dns/records { Record, Ttl, assumed_ttl }
import ./steps { Step, Task }

pub const short_ttl = 300

fn shortened(record: Record) -> Record {
  Record { ..record, ttl: min(record.ttl else short_ttl, short_ttl) }
}

fn is_long(record: Record) -> Bool { shortened(record) != record }

// The TTLs of the answers that a safeguard makes out of date.
fn outdated_by(step: Step, records: [Record]) -> List<Ttl?> {
  match step.task {
    // What's cached is that there's no MX record. Only an SOA record says for how long, and the
    // cautious guess stands unless that's longer.
    :point_mail(..) if step.removed.is_empty() => records.map(r => r.absence_ttl()) + [none]
    :add_mail_host(_) =>
      records.filter(r => r.name.starts_with("*") and r.value.locates()).map(r => r.ttl)
    else => step.removed.map(record => record.ttl)
  }
}

// Some exports write a TTL of 1 to mean "automatic", so no wait is shorter than five minutes.
// After dig, even a TTL that looks too short to wait for may be the end of a long one.
fn wait_for(ttls: [Ttl?], has_dig_row: Bool) -> Task? {
  found = ttls.map(ttl => ttl else assumed_ttl).max()
  if has_dig_row { return :wait(max(found else assumed_ttl, assumed_ttl), :dig) }
  longest = try found
  :wait(max(longest, short_ttl), if ttls.has(Ttl(longest)) { :pasted } else { :assumed })
}

// `ready` has the records after the safeguards, and `done` has them after the switches too.
pub fn schedule(
  safeguards: [Step],
  ready: [Record],
  switches: [Step],
  done: [Record],
  moves_mailboxes: Bool,
  has_dig_row: Bool,
) -> List<Step> {
  to_lower = ready.filter(r => is_long(r) and switches.any(step => step.removed.has(r)))
  to_restore = done.filter(r => is_long(r) and switches.any(step => step.added.has(r)))
  cached = safeguards.flat_map(step => outdated_by(step, ready)) + to_lower.map(r => r.ttl)

  var all: List<Step> = safeguards
  if not to_lower.is_empty() {
    all.push(Step { task: :lower_ttls, removed: to_lower, added: to_lower.map(shortened) })
  }

  if wait_for(cached, has_dig_row) is some(task) { all.push(Step { task }) }
  all.push(Step { task: :prepare_site })
  if moves_mailboxes { all.push(Step { task: :prepare_mailboxes }) }
  for step in switches {
    all.push(Step {
      ..step,
      removed: step.removed.map(shortened),
      added: step.added.map(shortened),
    })
  }

  all.push(Step { task: :try_it })
  if not to_restore.is_empty() {
    all.push(Step { task: :restore_ttls, removed: to_restore.map(shortened), added: to_restore })
  }

  all
}
