// How a name server answers, from RFC 1034 and RFC 4592. Nothing here runs, and nothing here calls
// the code: lookup.stet is proved to give these answers.
import addr { Addr }
import ./names { Name }
import ./records { Record }

// A name exists if it has a record, or if any name under it does.
pub spec fn exists(records: [Record], name: [u8]) -> Bool {
  any record in records {
    record.name == name or record.name.bytes.ends_with(['.'] + name)
  }
}

// The wildcard under the nearest ancestor that exists, of those that start after `from`.
pub spec fn wildcard(records: [Record], name: [u8], from: Int) -> [u8]? {
  decreases name.size - from

  if from < 0 or from >= name.size { return none }
  if name[from] == '.' and exists(records, name[from + 1..]) { return ['*'] + name[from..] }
  wildcard(records, name, from + 1)
}

// A name that exists answers for itself, and one that doesn't is covered by a wildcard.
pub spec fn owner(records: [Record], name: [u8]) -> [u8] {
  if exists(records, name) { name } else { wildcard(records, name, 0) else name }
}

pub spec fn target_of(record: Record) -> Name? {
  match record.value {
    :alias(target) => target
    :address_alias(target) => target
    else => none
  }
}

// Where a name's CNAME or ALIAS points. Two that differ are a conflict, and then it's the first.
pub spec fn next(records: [Record], name: Name) -> Name? {
  at = try records.find_where(r => r.name == owner(records, name) and target_of(r) is not none)
  target_of(records[at])
}

// The name where a search stops, if it stops within this many aliases.
pub spec fn end(records: [Record], name: Name, hops: Int) -> Name? {
  target = next(records, name) else return name
  if hops <= 0 { none } else { end(records, target, hops - 1) }
}

pub spec data Hops { count: Int }

pub spec fn ends(records: [Record], name: Name) -> Bool {
  any hops: Hops { end(records, name, hops.count) is not none }
}

pub proof fn ends_with_its_target(records: [Record], name: Name) {
  claim ends(records, name)
    == if next(records, name) is some(target) { ends(records, target) } else { true }

  if next(records, name) is some(target) {
    prove every hops: Hops {
      if end(records, target, hops.count) is not none { ends(records, name) }
    } by {
      more = Hops { count: max(hops.count, 0) + 1 }
      prove end(records, name, more.count) is not none
    }

    prove every hops: Hops {
      if end(records, name, hops.count) is not none { ends(records, target) }
    } by {
      fewer = Hops { count: hops.count - 1 }
      prove end(records, target, fewer.count) is not none
    }
  } else {
    zero = Hops { count: 0 }
    prove end(records, name, zero.count) is not none
  }
}

pub spec fn has_address(records: [Record], name: Name, address: Addr) -> Bool {
  any record in records {
    record.name == owner(records, name) and record.value == :address(address)
  }
}

pub spec fn is_cname(records: [Record], name: Name) -> Bool {
  any record in records {
    record.name == owner(records, name) and record.value is :alias(_)
  }
}

// Whether a search for a name's records, such as its text, finds this one. It follows a CNAME, but
// not an ALIAS.
pub spec fn finds(records: [Record], name: Name, record: Record, hops: Int) -> Bool {
  if not is_cname(records, name) {
    return records.has(record) and record.name == owner(records, name)
  }

  hops > 0 and next(records, name) is some(target) and finds(records, target, record, hops - 1)
}

// Whether a sender finds this MX record for a name.
pub spec fn finds_mx(records: [Record], name: Name, mx: Record, hops: Int) -> Bool {
  claim if result { records.has(mx) and mx.value is :mail(..) }
  claim result == (finds(records, name, mx, hops) and mx.value is :mail(..))

  if not is_cname(records, name) {
    return records.has(mx) and mx.name == owner(records, name) and mx.value is :mail(..)
  }

  hops > 0 and next(records, name) is some(target) and finds_mx(records, target, mx, hops - 1)
}
