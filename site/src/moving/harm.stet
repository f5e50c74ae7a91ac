// What must never happen to the restaurant's mail, in terms of addresses alone. It's worded from
// dns/resolving.stet, so it doesn't rest on any of the code, or on how delivery.stet puts the rule.
import addr { Addr }
import ../dns/names { Name }
import ../dns/records { Record }
import ../dns/resolving
import ./move { Move }

pub spec fn leads_to(records: [Record], host: Name, address: Addr) -> Bool {
  resolving.end(records, host, records.size) is some(last)
    and resolving.has_address(records, last, address)
}

// Whether a sender with mail for someone@name would ever try this address.
pub spec fn reaches(records: [Record], name: Name, address: Addr) -> Bool {
  if every mx in records { not resolving.finds_mx(records, name, mx, records.size) } {
    return leads_to(records, name, address)
  }

  any mx in records {
    resolving.finds_mx(records, name, mx, records.size)
      and mx.value is :mail(_, host)
      and leads_to(records, host, address)
  }
}

// Mail that stays reaches exactly the addresses that it did. Mail that moves reaches no stranger.
pub spec fn is_spared(name: Name, before: [Record], after: [Record], move: Move) -> Bool {
  every address: Addr {
    (did, does) = (reaches(before, name, address), reaches(after, name, address))
    if move.takes_mail {
      if does { did or move.to.addresses.has(address) }
    } else {
      does == did
    }
  }
}
