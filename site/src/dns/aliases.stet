// Finds the aliases that a name server would refuse, or that would send a visitor round in circles.
import ./lookup
import ./names { Name }
import ./records { Record, Value }
import ./resolving

pub type Fault =
  | circle(List<Name>)  // The names in the order that they're followed.
  | conflict(alias: Record, other: Record)
  | at_top(alias: Record)  // A domain's own name always has NS and SOA records, pasted or not.

// No alias is part of a loop or leads into one, and none conflicts with another record.
pub spec fn are_sound(records: [Record], domain: Name) -> Bool {
  every record in records {
    comes_to_an_end(record, records) and has_room(record, records, domain)
  }
}

spec fn comes_to_an_end(record: Record, records: [Record]) -> Bool {
  resolving.target_of(record) is none or resolving.ends(records, record.name)
}

// A CNAME has its name to itself, and an ALIAS shares its name with no other source of addresses.
spec fn has_room(record: Record, records: [Record], domain: Name) -> Bool {
  match record.value {
    :alias(_) => record.name != domain
      and every other in records { other.name != record.name or other.value == record.value }
    :address_alias(_) => every other in records {
      other.name != record.name
        or other.value == record.value
        or other.value is not :address(_) | :alias(_) | :address_alias(_)
    }
    else => true
  }
}

fn excludes(alias: Value, other: Value) -> Bool {
  match alias {
    :alias(_) => other != alias
    :address_alias(_) => other != alias and other.locates()
    else => false
  }
}

fn conflict_of(record: Record, records: [Record], domain: Name) -> Fault? {
  claim (result is none) == has_room(record, records, domain)

  if record.value is :alias(_) and record.name == domain { return :at_top(record) }
  if record.value.alias_target() is none { return none }
  other = try records.first_where(r => r.name == record.name and excludes(record.value, r.value))
  :conflict(record, other)
}

// Every name that leads into a circle gives the same fault, which starts at the circle's first name
// in alphabetical order.
fn circle_of(record: Record, records: [Record]) -> Fault? {
  claim (result is none) == comes_to_an_end(record, records)

  if record.value.alias_target() is none { return none }
  if lookup.final_name(records, record.name) is not none { return none }
  passed = lookup.trail(records, record.name)
  repeated = lookup.next_name(records, passed[passed.size - 1]) else panic("a circle has no end")
  first = lookup.trail(records, repeated).min() else repeated
  :circle(lookup.trail(records, first))
}

pub fn faults(records: [Record], domain: Name) -> List<Fault> {
  claim result.is_empty() == are_sound(records, domain)

  var found = List<Fault>()
  for at, record in records {
    invariant found.is_empty()
      == (every r in records[..at] { comes_to_an_end(r, records) and has_room(r, records, domain) })

    if conflict_of(record, records, domain) is some(fault) { add(edit found, fault) }
    if circle_of(record, records) is some(fault) { add(edit found, fault) }
  }

  found
}

// Two CNAMEs at one name each conflict with the other, and that's said once.
fn add(edit found: List<Fault>, fault: Fault) {
  claim not found.is_empty()

  is_mirrored = fault is :conflict(alias, other) and found.has(:conflict(other, alias))
  if not is_mirrored and not found.has(fault) { found.push(fault) }
}
