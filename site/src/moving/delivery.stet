// The mail rule as the restaurant would put it. Nothing here runs: the code is proved to meet it.
import ../dns/lookup { Destination }
import ../dns/names { Name }
import ../dns/records { Record }
import ./mail
import ./move { Move }

// Whether a sender with mail for someone@name would try this destination, at this priority.
pub spec fn delivers(
  records: [Record],
  name: Name,
  priority: u16,
  destination: Destination,
) -> Bool {
  found = lookup.mail_records(records, name)
  if found.is_empty() {
    return priority == 0 and destination == lookup.destination(records, name)
  }

  any record in found {
    record.value is :mail(rank, host)
      and rank == priority
      and destination == lookup.destination(records, host)
  }
}

pub spec fn delivers_to_old(records: [Record], name: Name, priority: u16, move: Move) -> Bool {
  any destination: Destination {
    delivers(records, name, priority, destination) and move.from.is_among(destination)
  }
}

pub spec fn delivers_to_new(records: [Record], name: Name, priority: u16, move: Move) -> Bool {
  any destination: Destination {
    delivers(records, name, priority, destination) and move.to.is_all_of(destination)
  }
}

// Mail goes everywhere that it did, and nowhere else. If it's being moved, the only difference is
// that the new server may have taken the old one's place, at the same priority.
pub spec fn goes_where_it_did(name: Name, before: [Record], after: [Record], move: Move) -> Bool {
  every priority: u16, destination: Destination {
    did = delivers(before, name, priority, destination)
    does = delivers(after, name, priority, destination)
    was_replaced = move.from.is_among(destination) and delivers_to_new(after, name, priority, move)
    is_replacement =
      move.to.is_all_of(destination) and delivers_to_old(before, name, priority, move)
    (if did and not does { move.takes_mail and was_replaced })
      and (if does and not did { move.takes_mail and is_replacement })
  }
}

// The names that can come after the @: the domain itself, each name with an MX record, and each
// alias that shares one, unless it has a name like imap.
pub spec fn has_mailboxes(name: Name, records: [Record], domain: Name) -> Bool {
  name == domain or any record in records {
    shares_mx = record.value is :alias(_)
      and not mail.is_app_name(record.name, domain)
      and lookup.mail_records(records, record.name).size > 0
    record.name == name and (record.value is :mail(..) or shares_mx)
  }
}

pub spec fn is_safe(before: [Record], after: [Record], move: Move) -> Bool {
  every name: Name {
    if has_mailboxes(name, before, move.domain) { goes_where_it_did(name, before, after, move) }
  }
}

// No mail is left on the old server, at any priority.
pub spec fn has_left(before: [Record], after: [Record], move: Move) -> Bool {
  every name: Name, priority: u16 {
    if has_mailboxes(name, before, move.domain) { not delivers_to_old(after, name, priority, move) }
  }
}
