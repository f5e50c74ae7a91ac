// Finds or makes a name that mail can be sent to, whatever the website does.
import ../dns/lookup { Destination }
import ../dns/names { Name }
import ../dns/records { Record }
import ./mail
import ./move { Move }
import ./pointing
import ./steps { Step }

// Whether a name goes to the new server when the website does.
fn is_carried(name: Name, records: [Record], wanted: Move) -> Bool {
  lookup.trail(records, name)
    .any(passed => wanted.moving.has(lookup.answering_name(records, passed)))
}

// Where mail for this host has to be sent instead, or none if the host will do as it is. Mail that
// stays is seen to before the website moves, and mail that moves is seen to afterward.
fn better_destination(host: Name, records: [Record], wanted: Move) -> Destination? {
  now = lookup.destination(records, host)
  if not wanted.takes_mail {
    return if is_carried(host, records, wanted) { now } else { none }
  }

  if wanted.from.is_among(now) { return wanted.to.destination() }
  none
}

// Whether a new record here would leave every answer that the records rely on as it is. A new name
// takes itself, and everything under it, away from a wildcard. A pasted record counts even once
// it's been replaced, since other servers still remember it. Mail for someone@mail counts too.
fn is_free(
  name: Name,
  destination: Destination,
  records: [Record],
  pasted: [Record],
  wanted: Move,
) -> Bool {
  diverts_mail = name == mail.usual_host(wanted.domain)
    and lookup.mail_records(pasted, name).is_empty()
    and not mail.covers(destination, lookup.destination(pasted, name), wanted)
  not diverts_mail and not lookup.exists(records, name) and (records + pasted).all(record => {
    target = record.value.target() else return true
    if target != name { return not names.is_within(target, name) }
    record.value.alias_target() is none and lookup.destination(records, name) == destination
  })
}

// Gives a host for the destination, and whether it has yet to be added.
fn choose(
  current: Name,
  destination: Destination,
  records: [Record],
  pasted: [Record],
  wanted: Move,
) -> (Name, Bool) {
  if destination is :host(outside) { return (outside, false) }
  is_one_label = current.cut('.').1 == wanted.domain
  if is_one_label and is_free(current, destination, records, pasted, wanted) {
    return (current, true)
  }

  var number = 1
  loop {
    name = if number == 1 { "mail.{wanted.domain}" } else { "mail{number}.{wanted.domain}" }
    if is_free(name, destination, records, pasted, wanted) { return (name, true) }

    // An MX record may not point at an alias, so it's the end of the trail that's used.
    if lookup.final_name(records, name) is some(last)
        and lookup.exists(records, last)
        and not wanted.retired.has(last)
        and lookup.destination(records, last) == destination
        and (wanted.takes_mail or not is_carried(last, records, wanted)) {
      return (last, false)
    }

    number += 1
  }
}

fn with_host(record: Record, host: Name) -> Record {
  match record.value {
    :mail(priority, _) => Record { ..record, value: :mail(priority, host) }
    :service(priority, weight, port, _) => Record {
      ..record,
      value: :service(priority, weight, port, host),
    }
    else => panic("only MX and SRV records have mail hosts")
  }
}

// The MX and SRV records that lead to mail. A domain with no MX record acts as if it had one that
// points at itself, so that's listed too, though it isn't in the records.
pub fn pointers(records: [Record], domain: Name) -> List<Record> {
  var found = records.filter(record => mail.host_of(record) is not none)
  if lookup.mail_records(records, domain).is_empty() {
    found.push(Record { name: domain, value: :mail(0, domain) })
  }

  found
}

// The steps, if any, that make one of those pointers lead to where mail should be.
pub fn secure(pointer: Record, records: [Record], pasted: [Record], wanted: Move) -> List<Step> {
  current = mail.host_of(pointer) else panic("a pointer has a host")
  destination = better_destination(current, records, wanted) else return []
  (host, is_new) = choose(current, destination, records, pasted, wanted)

  var found = List<Step>()
  if is_new {
    found.push(pointing.add_mail_host(host, destination, pointer.ttl, records, wanted))
  }

  if host != current {
    replacement = with_host(pointer, host)
    is_there = records.any(record => record.is_twin_of(replacement))
    found.push(Step {
      task: :point_mail(pointer.name, host),
      removed: if records.has(pointer) { [pointer] } else { [] },
      added: if is_there { [] } else { [replacement] },
    })
  }

  found
}

// With no MX record, mail for someone@mail would follow a wildcard's address to the new server.
pub fn part_from_wildcard(records: [Record], pasted: [Record], wanted: Move) -> Step? {
  name = mail.usual_host(wanted.domain)
  is_safe = lookup.exists(records, name) or not lookup.mail_records(records, name).is_empty()
  if is_safe or not is_carried(name, records, wanted) { return none }

  ttl = pointing.locating(lookup.answering_name(records, name), records)[0].ttl
  var step = pointing.add_mail_host(name, lookup.destination(records, name), ttl, records, wanted)

  // The names under it lose that wildcard too, so any that are in use need another.
  if (records + pasted).any(r => r.value.target() is some(target) and target.ends_with(".{name}")) {
    step.added += step.added.map(record => Record { ..record, name: "*.{name}" })
  }

  step
}
