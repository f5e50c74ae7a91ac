// The mail rule as the restaurant would put it. Nothing here runs: the code is proved to meet it.
import ../dns/lookup { Destination }
import ../dns/names { Name }
import ../dns/records { Record }
import ./mail
import ./move { Move }

// Whether a sender with mail for someone@name would try this destination, at this priority.
pub spec fn delivers(
  records: [Record],
  name: Name,
  priority: u16,
  destination: Destination,
) -> Bool {
  found = lookup.mail_records(records, name)
  if found.is_empty() {
    return priority == 0 and destination == lookup.destination(records, name)
  }

  any record in found {
    record.value is :mail(rank, host)
      and rank == priority
      and destination == lookup.destination(records, host)
  }
}

pub spec fn delivers_to_old(records: [Record], name: Name, priority: u16, move: Move) -> Bool {
  any destination: Destination {
    delivers(records, name, priority, destination) and move.from.is_among(destination)
  }
}

pub spec fn delivers_to_new(records: [Record], name: Name, priority: u16, move: Move) -> Bool {
  any destination: Destination {
    delivers(records, name, priority, destination) and move.to.is_all_of(destination)
  }
}

// Mail goes everywhere that it did, and nowhere else. If it's being moved, the only difference is
// that the new server may have taken the old one's place, at the same priority.
pub spec fn goes_where_it_did(name: Name, before: [Record], after: [Record], move: Move) -> Bool {
  every priority: u16, destination: Destination {
    did = delivers(before, name, priority, destination)
    does = delivers(after, name, priority, destination)
    was_replaced = move.from.is_among(destination) and delivers_to_new(after, name, priority, move)
    is_replacement =
      move.to.is_all_of(destination) and delivers_to_old(before, name, priority, move)
    (if did and not does { move.takes_mail and was_replaced })
      and (if does and not did { move.takes_mail and is_replacement })
  }
}

// The name has no MX record of its own, and is either mail or one that wasn't pasted.
spec fn borrows_mx(name: Name, records: [Record], domain: Name) -> Bool {
  name != domain and every record in records {
    if record.name == name { name == "mail.{domain}" and record.value is not :mail(..) }
  }
}

// Such a name can do without MX records, and their priorities, if they all led to its own address.
// Where mail is being moved, that may be the new server in the old one's place.
pub spec fn goes_straight_there(name: Name, before: [Record], after: [Record], move: Move) -> Bool {
  own = lookup.destination(after, name)
  borrows_mx(name, before, move.domain)
    and lookup.mail_records(after, name).is_empty()
    and every priority: u16, destination: Destination {
      is_ours = move.from.is_among(destination) or move.to.is_all_of(destination)
      if delivers(before, name, priority, destination) {
        destination == own or (move.takes_mail and is_ours and move.to.is_all_of(own))
      }
    }
}

// The names that can come after the @: the domain itself, each name with an MX record, and each
// alias that shares one, unless it has a name like imap. So can an alias called mail. And if a
// wildcard gives them MX records, so can mail and the hosts that a plan has `added`.
pub spec fn has_mailboxes(name: Name, records: [Record], domain: Name, added: [Name]) -> Bool {
  is_mail = name == "mail.{domain}"
  name == domain
    or ((is_mail or added.has(name)) and lookup.mail_records(records, name).size > 0)
    or any record in records {
      shares_mx = record.value is :alias(_)
        and not mail.is_app_name(record.name, domain)
        and lookup.mail_records(records, record.name).size > 0
      is_mail_alias = is_mail and record.value is :alias(_) | :address_alias(_)
      record.name == name and (record.value is :mail(..) or shares_mx or is_mail_alias)
    }
}

pub spec fn is_safe(before: [Record], after: [Record], move: Move, added: [Name]) -> Bool {
  every name: Name {
    if has_mailboxes(name, before, move.domain, added) {
      goes_where_it_did(name, before, after, move) or goes_straight_there(name, before, after, move)
    }
  }
}

// No mail is left on the old server, at any priority.
pub spec fn has_left(before: [Record], after: [Record], move: Move, added: [Name]) -> Bool {
  every name: Name, priority: u16 {
    if has_mailboxes(name, before, move.domain, added) {
      not delivers_to_old(after, name, priority, move)
    }
  }
}
