// Answers questions about a list of records as a name server would.
import addr { Addr }
import ./names { Name }
import ./records { Record }

// Where a name leads in the end. `host` is a name for which the records have no address, usually
// because it's in someone else's domain.
pub type Destination = addresses(List<Addr>) | host(Name) | endless

pub fn Destination.text(self) -> Text {
  match self {
    :addresses(found) => found.map(address => "{address}").join(", ")
    :host(name) => if name.is_empty() { "nowhere" } else { name }
    :endless => "a loop"
  }
}

// A name exists if it has a record, or if any name under it does.
pub fn exists(records: [Record], name: Str) -> Bool {
  records.any(record => names.is_within(record.name, name))
}

// The name whose records answer for this one. A name that doesn't exist is covered by the wildcard
// under its nearest ancestor that does (RFC 4592).
pub fn answering_name(records: [Record], name: Str) -> Name {
  if exists(records, name) { return name }
  for at, byte in name.bytes {
    if byte == '.' and exists(records, name[at + 1..]) { return "*{name[at..]}" }
  }

  name
}

pub fn next_name(records: [Record], name: Str) -> Name? {
  spec owner = answering_name(records, name)
  claim (result is none)
    == (every r in records { r.name != owner or r.value.alias_target() is none })
  claim result is none
    or (any r in records { r.name == owner and r.value.alias_target() == result })

  answering = answering_name(records, name)
  alias = try records.first_where(r => r.name == answering and r.value.alias_target() is not none)
  alias.value.alias_target()
}

// The names that a search passes through, starting with this one. It stops before it repeats one.
pub fn trail(records: [Record], name: Str) -> List<Name> {
  claim terminates
  claim result.size >= 1 and result[0] == name
  claim every i in 1..result.size { next_name(records, result[i - 1]) == result[i] }
  claim next_name(records, result[result.size - 1]) is none
    or (any passed in result { next_name(records, result[result.size - 1]) == passed })

  var passed: List<Name> = [name]
  loop {
    // Each turn uses up the target of one more alias, so even a loop of aliases comes to an end.
    decreases records.count(r => r.value.alias_target() is some(target) and not passed.has(target))

    next = next_name(records, passed[passed.size - 1]) else break
    if passed.has(next) { break }
    passed.push(next)
  }

  passed
}

// The name at the end of a trail, or none if the trail goes round in a circle.
pub fn final_name(records: [Record], name: Str) -> Name? {
  passed = trail(records, name)
  last = passed[passed.size - 1]
  if next_name(records, last) is none { last } else { none }
}

// Puts addresses in one order, so that two destinations can be compared.
pub fn in_order(addresses: [Addr]) -> List<Addr> {
  claim is_permutation(result, addresses)

  addresses.sorted_by(address => (address is :v6(..), address.bytes()))
}

fn addresses_at(records: [Record], owner: Name) -> List<Addr> {
  claim every address: Addr {
    result.has(address) == (any r in records { r.name == owner and r.value == :address(address) })
  }

  var found = List<Addr>()
  for record in records {
    if record.name == owner and record.value is :address(address) { found.push(address) }
  }

  found
}

pub fn destination(records: [Record], name: Str) -> Destination {
  last = final_name(records, name) else return :endless
  found = addresses_at(records, answering_name(records, last))
  if found.is_empty() { :host(last) } else { :addresses(in_order(found)) }
}

// The MX records that a sender finds for a name. It follows a CNAME, but not an ALIAS.
pub fn mail_records(records: [Record], name: Str) -> List<Record> {
  claim every record in result { record.value is :mail(..) }

  for passed in trail(records, name) {
    owner = answering_name(records, passed)
    answers = records.filter(record => record.name == owner)
    if not answers.any(record => record.value is :alias(_)) {
      return answers.filter(record => record.value is :mail(..))
    }
  }

  []
}
