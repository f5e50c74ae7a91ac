// Answers questions about a list of records as a name server would.
import addr { Addr }
import ./names { Name }
import ./records { Record }
import ./resolving { Hops }

// Where a name leads in the end. `host` is a name for which the records have no address, usually
// because it's in someone else's domain.
pub type Destination = addresses(List<Addr>) | host(Name) | endless

pub spec fn Destination.includes(self, address: Addr) -> Bool {
  self is :addresses(found) and found.has(address)
}

pub fn Destination.text(self) -> Text {
  match self {
    :addresses(found) => found.map(address => "{address}").join(", ")
    :host(name) => if name.is_empty() { "nowhere" } else { name }
    :endless => "a loop"
  }
}

// A name exists if it has a record, or if any name under it does.
pub fn exists(records: [Record], name: Str) -> Bool {
  claim result == resolving.exists(records, name)

  records.any(record => names.is_within(record.name, name))
}

// The name whose records answer for this one. A name that doesn't exist is covered by the wildcard
// under its nearest ancestor that does (RFC 4592).
pub fn answering_name(records: [Record], name: Str) -> Name {
  claim result == resolving.owner(records, name)

  if exists(records, name) { return name }
  for at, byte in name.bytes {
    if byte == '.' and exists(records, name[at + 1..]) { return "*{name[at..]}" }
  }

  name
}

pub fn next_name(records: [Record], name: Str) -> Name? {
  spec owner = answering_name(records, name)
  claim result == resolving.next(records, name)
  claim (result is none)
    == (every r in records { r.name != owner or r.value.alias_target() is none })
  claim result is none
    or (any r in records { r.name == owner and r.value.alias_target() == result })

  answering = answering_name(records, name)
  alias = try records.first_where(r => r.name == answering and r.value.alias_target() is not none)
  alias.value.alias_target()
}

spec fn is_path(records: [Record], path: [Name]) -> Bool {
  every i in 1..path.size { resolving.next(records, path[i - 1]) == path[i] }
}

// The last name's alias leads back to one of the path's own.
spec fn is_closed(records: [Record], path: [Name]) -> Bool {
  path.size > 0 and (any passed in path { resolving.next(records, path[path.size - 1]) == passed })
}

// The names that a search passes through, starting with this one. It stops before it repeats one.
pub fn trail(records: [Record], name: Str) -> List<Name> {
  claim terminates
  claim 1 <= result.size <= records.size + 1 and result[0] == name
  claim is_path(records, result)
  claim resolving.next(records, result[result.size - 1]) is none or is_closed(records, result)

  var passed: List<Name> = [name]
  loop {
    // Each turn uses up the target of one more alias, so even a loop of aliases comes to an end.
    decreases records.count(r => r.value.alias_target() is some(target) and not passed.has(target))
    invariant passed.size
        + records.count(r => r.value.alias_target() is some(target) and not passed.has(target))
      <= records.size + 1

    next = next_name(records, passed[passed.size - 1]) else break
    if passed.has(next) { break }
    passed.push(next)
  }

  passed
}

// A search that's partway along a path stops where the path does, if it stops at all.
proof fn end_along(records: [Record], path: [Name], at: Int, hops: Int) {
  spec last = path[path.size - 1]

  require is_path(records, path) and 0 <= at < path.size and hops >= 0
  require resolving.next(records, path[path.size - 1]) is none

  claim resolving.end(records, path[at], hops)
    == if at + hops >= path.size - 1 { some(last) } else { none }

  decreases hops

  if hops > 0 and at + 1 < path.size { end_along(records, path, at + 1, hops - 1) }
}

// A search that's in a circle never stops, and if it's all CNAMEs, never finds a record.
proof fn never_leaves(records: [Record], path: [Name], name: Name, hops: Int) {
  require is_path(records, path) and is_closed(records, path) and path.has(name)
  claim resolving.end(records, name, hops) is none
  claim if every passed in path { resolving.is_cname(records, passed) } {
    every record: Record { not resolving.finds(records, name, record, hops) }
  }

  decreases hops

  if hops > 0 and resolving.next(records, name) is some(target) {
    never_leaves(records, path, target, hops - 1)
  }
}

// The name at the end of a trail, or none if the trail goes round in a circle.
pub fn final_name(records: [Record], name: Str) -> Name? {
  claim result == resolving.end(records, name, records.size)
  claim (result is not none) == resolving.ends(records, name)

  passed = trail(records, name)
  last = passed[passed.size - 1]
  if next_name(records, last) is none {
    proof end_along(records, passed, 0, records.size)
    return last
  }

  prove every hops: Hops { resolving.end(records, name, hops.count) is none } by {
    never_leaves(records, passed, name, hops.count)
  }

  none
}

// Puts addresses in one order, so that two destinations can be compared.
pub fn in_order(addresses: [Addr]) -> List<Addr> {
  claim is_permutation(result, addresses)

  addresses.sorted_by(address => (address is :v6(..), address.bytes()))
}

fn addresses_at(records: [Record], owner: Name) -> List<Addr> {
  claim every address: Addr {
    result.has(address) == (any r in records { r.name == owner and r.value == :address(address) })
  }

  var found = List<Addr>()
  for record in records {
    if record.name == owner and record.value is :address(address) { found.push(address) }
  }

  found
}

pub fn destination(records: [Record], name: Str) -> Destination {
  spec end = resolving.end(records, name, records.size)
  claim (result == :endless) == not resolving.ends(records, name)
  claim if result is :host(host) {
    end == host and every address: Addr { not resolving.has_address(records, host, address) }
  }

  claim if result is :addresses(listed) {
    end is some(host) and listed.size > 0 and every address: Addr {
      listed.has(address) == resolving.has_address(records, host, address)
    }
  }

  last = final_name(records, name) else return :endless
  found = addresses_at(records, answering_name(records, last))
  if found.is_empty() { :host(last) } else { :addresses(in_order(found)) }
}

// Whether a name leads to one in the domain that has no address.
pub fn is_dead_end(records: [Record], name: Str, domain: Str) -> Bool {
  destination(records, name) is :host(end) and names.is_within(end, domain)
}

// The records that a search finds for a name. It follows a CNAME, but not an ALIAS.
pub fn answers(records: [Record], name: Str) -> List<Record> {
  claim every record: Record {
    result.has(record) == resolving.finds(records, name, record, records.size)
  }

  path = trail(records, name)
  for at, passed in path {
    invariant every earlier in path[..at] { resolving.is_cname(records, earlier) }
    invariant if at < path.size {
      every record: Record {
        resolving.finds(records, name, record, records.size)
          == resolving.finds(records, path[at], record, records.size - at)
      }
    }

    owner = answering_name(records, passed)
    found = records.filter(record => record.name == owner)
    if not found.any(record => record.value is :alias(_)) { return found }
  }

  proof never_leaves(records, path, name, records.size)
  []
}

// The MX records that a sender finds for a name.
pub fn mail_records(records: [Record], name: Str) -> List<Record> {
  claim every record in result { record.value is :mail(..) }
  claim every mx: Record {
    result.has(mx) == resolving.finds_mx(records, name, mx, records.size)
  }

  answers(records, name).filter(record => record.value is :mail(..))
}
