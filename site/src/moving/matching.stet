// Compares two panels, and finds the edits that make the new one match the old one.
import ../dns/names { Name }
import ../dns/records { Record }
import ./edits { Edit }

// These values are kept as they were written, so their hosts and digests may have capitals.
fn without_case(kind: Str, written: Str) -> Text {
  parts = written.words().list()
  match (kind, parts[..]) {
    ("CAA", [_, tag, ..]) if tag.lower_ascii().starts_with("issue") => {
      issuer = written.cut(';').0
      issuer.lower_ascii() + written[issuer.size..]
    }
    ("HTTPS", [priority, host, ..]) => "{priority} {host.lower_ascii()} {parts[2..].join(" ")}"
    ("CAA" | "HTTPS", _) => written
    else => written.lower_ascii()
  }
}

// The reading has already put other host names in lower case, and joined the pieces of text.
pub fn are_alike(a: Record, b: Record) -> Bool {
  claim if result { a.name == b.name and a.value.kind() == b.value.kind() }
  claim if a.value is not :other(..) { result == (a.name == b.name and a.value == b.value) }

  a.name == b.name and match (a.value, b.value) {
    (:other(kind, one), :other(same, two)) if kind == same and one != two =>
      without_case(kind, one) == without_case(kind, two)
    else => a.value == b.value
  }
}

pub fn has_like(records: [Record], record: Record) -> Bool {
  records.any(other => are_alike(other, record))
}

// The removals, then the additions, then the TTLs to set. A missing TTL is given as the 4 hours
// that it counts as, since the new panel's default may be another.
pub fn edits_for(new: [Record], current: [Record], kept: [Record], domain: Name) -> List<Edit> {
  wanted = current.filter(record => not record.is_authority_of(domain))
  found = new.filter(record => not record.is_authority_of(domain) and not kept.has(record))
  removals = found.filter(record => not has_like(wanted, record)).map(record => Edit.remove(record))
  additions = wanted
    .filter(record => not has_like(found, record))
    .map(record => Edit.add(Record { ..record, ttl: record.lifetime() }))
  retimings = found.filter_map(record => {
    ttls = wanted.filter(other => are_alike(other, record)).map(other => other.lifetime())
    if ttls.has(record.lifetime()) { return none }
    Edit.retime(Record { ..record, ttl: try ttls.first() })
  })

  removals + additions + retimings
}
