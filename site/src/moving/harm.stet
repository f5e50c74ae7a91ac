// What must never happen to the restaurant's mail, in terms of addresses alone. It's worded from
// dns/resolving.stet, so it doesn't rest on any of the code, or on how delivery.stet puts the rule.
import addr { Addr }
import ../dns/names { Name }
import ../dns/records { Record }
import ../dns/resolving
import ./move { Move }

pub spec fn leads_to(records: [Record], host: Name, address: Addr) -> Bool {
  resolving.end(records, host, records.size) is some(last)
    and resolving.has_address(records, last, address)
}

// Whether a sender with mail for someone@name would ever try this address.
pub spec fn reaches(records: [Record], name: Name, address: Addr) -> Bool {
  if every mx in records { not resolving.finds_mx(records, name, mx, records.size) } {
    return leads_to(records, name, address)
  }

  any mx in records {
    resolving.finds_mx(records, name, mx, records.size)
      and mx.value is :mail(_, host)
      and leads_to(records, host, address)
  }
}

// Mail that stays reaches exactly the addresses that it did. Mail that moves reaches no stranger.
pub spec fn is_spared(name: Name, before: [Record], after: [Record], move: Move) -> Bool {
  every address: Addr {
    (did, does) = (reaches(before, name, address), reaches(after, name, address))
    if move.takes_mail {
      if does { did or move.to.addresses.has(address) }
    } else {
      does == did
    }
  }
}

pub spec fn ends_outside(records: [Record], host: Name, outside: Name, domain: Name) -> Bool {
  resolving.end(records, host, records.size) == outside
    and outside.size > 0
    and not (outside == domain or outside.bytes.ends_with(['.'] + domain.bytes))
    and every address: Addr { not resolving.has_address(records, outside, address) }
}

// Whether a sender with mail for someone@name would ever try this host in another domain.
pub spec fn reaches_outside(records: [Record], name: Name, outside: Name, domain: Name) -> Bool {
  if every mx in records { not resolving.finds_mx(records, name, mx, records.size) } {
    return ends_outside(records, name, outside, domain)
  }

  any mx in records {
    resolving.finds_mx(records, name, mx, records.size)
      and mx.value is :mail(_, host)
      and ends_outside(records, host, outside, domain)
  }
}

// Mail reaches each address and each outside host that it did.
pub spec fn loses_nothing(name: Name, before: [Record], after: [Record], domain: Name) -> Bool {
  (every address: Addr {
    if reaches(before, name, address) { reaches(after, name, address) }
  })
    and every outside: Name {
      if reaches_outside(before, name, outside, domain) {
        reaches_outside(after, name, outside, domain)
      }
    }
}

// A search for a name's text finds all that it did.
pub spec fn keeps_text(name: Name, before: [Record], after: [Record]) -> Bool {
  every text: Record {
    if text.value is :text(_) and resolving.finds(before, name, text, before.size) {
      resolving.finds(after, name, text, after.size)
    }
  }
}
