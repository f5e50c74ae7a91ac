// Finds the aliases that a name server would refuse, or that would send a visitor round in circles.
import ./lookup
import ./names { Name }
import ./records { Record, Value }
import ./resolving { Hops }

pub type Fault =
  | circle(List<Name>)  // The names in the order that they're followed.
  | conflict(alias: Record, other: Record)
  | at_top(alias: Record)  // A domain's own name always has NS and SOA records, pasted or not.

// No alias is part of a loop or leads into one, and none conflicts with another record.
pub spec fn are_sound(records: [Record], domain: Name) -> Bool {
  every record in records {
    comes_to_an_end(record, records) and has_room(record, records, domain)
  }
}

spec fn comes_to_an_end(record: Record, records: [Record]) -> Bool {
  resolving.target_of(record) is none or resolving.ends(records, record.name)
}

// A CNAME has its name to itself, and an ALIAS shares its name with no other source of addresses.
spec fn has_room(record: Record, records: [Record], domain: Name) -> Bool {
  match record.value {
    :alias(_) => record.name != domain
      and every other in records { other.name != record.name or other.value == record.value }
    :address_alias(_) => every other in records {
      other.name != record.name
        or other.value == record.value
        or other.value is not :address(_) | :alias(_) | :address_alias(_)
    }
    else => true
  }
}

fn excludes(alias: Value, other: Value) -> Bool {
  match alias {
    :alias(_) => other != alias
    :address_alias(_) => other != alias and other.locates()
    else => false
  }
}

fn conflict_of(record: Record, records: [Record], domain: Name) -> Fault? {
  claim (result is none) == has_room(record, records, domain)

  if record.value is :alias(_) and record.name == domain { return :at_top(record) }
  if record.value.alias_target() is none { return none }
  other = try records.first_where(r => r.name == record.name and excludes(record.value, r.value))
  :conflict(record, other)
}

// Every name that leads into a circle gives the same fault, which starts at the circle's first name
// in alphabetical order.
fn circle_of(record: Record, records: [Record]) -> Fault? {
  claim (result is none) == comes_to_an_end(record, records)

  if record.value.alias_target() is none { return none }
  if lookup.final_name(records, record.name) is not none { return none }
  passed = lookup.trail(records, record.name)
  repeated = lookup.next_name(records, passed[passed.size - 1]) else panic("a circle has no end")
  first = lookup.trail(records, repeated).min() else repeated
  :circle(lookup.trail(records, first))
}

pub fn faults(records: [Record], domain: Name) -> List<Fault> {
  claim result.is_empty() == are_sound(records, domain)

  var found = List<Fault>()
  for at, record in records {
    invariant found.is_empty()
      == (every r in records[..at] { comes_to_an_end(r, records) and has_room(r, records, domain) })

    if conflict_of(record, records, domain) is some(fault) { add(edit found, fault) }
    if circle_of(record, records) is some(fault) { add(edit found, fault) }
  }

  found
}

// Two CNAMEs at one name each conflict with the other, and that's said once.
fn add(edit found: List<Fault>, fault: Fault) {
  claim not found.is_empty()

  is_mirrored = fault is :conflict(alias, other) and found.has(:conflict(other, alias))
  if not is_mirrored and not found.has(fault) { found.push(fault) }
}

spec fn have_same_names(before: [Record], after: [Record]) -> Bool {
  (every record in before {
    any other in after { other.name == record.name }
  })
    and every record in after {
      any other in before { other.name == record.name }
    }
}

// Whether sound records are still sound once some have been removed and others added. A plan can
// have a hundred steps, so this only looks at what changed, unless a name has come or gone.
pub fn stay_sound(
  before: [Record],
  removed: [Record],
  added: [Record],
  after: [Record],
  domain: Name,
) -> Bool {
  proved require are_sound(before, domain)
  proved require every record: Record {
    after.has(record) == (added.has(record) or (before.has(record) and not removed.has(record)))
  }

  claim result == are_sound(after, domain)

  keeps_names = removed.all(record => after.any(other => other.name == record.name))
    and added.all(record => before.any(other => other.name == record.name))
  if not keeps_names { return faults(after, domain).is_empty() }

  neighbors = after.filter(record => added.any(other => other.name == record.name))
  if neighbors.any(record => conflict_of(record, after, domain) is not none) { return false }
  if added.any(record => circle_of(record, after) is not none) { return false }

  prove have_same_names(before, after)
  prove every record in after { has_room(record, after, domain) }
  prove every record in after { comes_to_an_end(record, after) } by {
    if before.has(record) { kept_alias_ends(before, added, after, domain, record) }
  }

  true
}

// A search follows its old path until it stops, or meets a new alias, which is known to end.
proof fn still_ends(
  before: [Record],
  added: [Record],
  after: [Record],
  domain: Name,
  name: Name,
  hops: Int,
) {
  require are_sound(before, domain) and have_same_names(before, after)
  require every record in after {
    before.has(record) or (added.has(record) and comes_to_an_end(record, after))
  }

  require resolving.end(before, name, hops) is not none
  claim resolving.ends(after, name)
  decreases hops

  // The same names exist, so the same wildcards answer.
  prove resolving.owner(before, name) == resolving.owner(after, name)

  if resolving.next(after, name) is some(target) {
    if after.first_where(
      r => r.name == resolving.owner(after, name) and resolving.target_of(r) == target
    ) is some(alias) {
      if before.has(alias) {
        // It had no rival before, so the old search went the same way.
        prove resolving.next(before, name) == target
        still_ends(before, added, after, domain, target, hops - 1)
      } else {
        resolving.ends_with_its_target(after, alias.name)
      }
    }
  }
}

proof fn kept_alias_ends(
  before: [Record],
  added: [Record],
  after: [Record],
  domain: Name,
  record: Record,
) {
  require are_sound(before, domain) and have_same_names(before, after) and before.has(record)
  require every r in after {
    before.has(r) or (added.has(r) and comes_to_an_end(r, after))
  }

  claim comes_to_an_end(record, after)

  prove every hops: Hops {
    if resolving.end(before, record.name, hops.count) is not none {
      resolving.ends(after, record.name)
    }
  } by {
    still_ends(before, added, after, domain, record.name, hops.count)
  }
}
