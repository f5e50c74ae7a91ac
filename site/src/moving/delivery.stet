// The mail rule as the restaurant would put it. Nothing here runs: the code is proved to meet it.
import ../dns/lookup { Destination }
import ../dns/names { Name }
import ../dns/records { Record }
import ./move { Move }

// Whether a sender with mail for someone@name would try this destination, at this priority.
pub spec fn delivers(
  records: [Record],
  name: Name,
  priority: u16,
  destination: Destination,
) -> Bool {
  found = lookup.mail_records(records, name)
  if found.is_empty() {
    return priority == 0 and destination == lookup.destination(records, name)
  }

  any record in found {
    record.value is :mail(rank, host)
      and rank == priority
      and destination == lookup.destination(records, host)
  }
}

// Mail goes everywhere that it did, and nowhere else. If it's being moved, the only difference is
// that it may have left the old server, and may have reached the new one.
pub spec fn goes_where_it_did(name: Name, before: [Record], after: [Record], move: Move) -> Bool {
  every priority: u16, destination: Destination {
    did = delivers(before, name, priority, destination)
    does = delivers(after, name, priority, destination)
    (if did and not does { move.takes_mail and move.from.is_among(destination) })
      and (if does and not did { move.takes_mail and move.to.is_all_of(destination) })
  }
}

// That holds for the domain itself, and for every name with an MX record.
pub spec fn is_safe(before: [Record], after: [Record], move: Move) -> Bool {
  goes_where_it_did(move.domain, before, after, move) and every record in before {
    if record.value is :mail(..) { goes_where_it_did(record.name, before, after, move) }
  }
}
