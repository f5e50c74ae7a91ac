// The changes that give one name a destination of its own.
import ../dns/lookup { Destination }
import ../dns/names { Name }
import ../dns/records { Record, Ttl, Value }
import ./mail
import ./move { Move }
import ./steps { Step, Task }

// Whether a name is an alias, and the next host along its trail is one of these.
pub fn follows(name: Name, hosts: [Name], records: [Record]) -> Bool {
  owners = lookup.trail(records, name)[1..].map(passed => lookup.answering_name(records, passed))
  next = owners.first_where(owner => not owner.starts_with("_")) else return false
  hosts.has(next)
}

// Cuts an alias loose, so that it stays where it is when its target moves or is retired.
pub fn pin(name: Name, records: [Record], wanted: Move) -> Step {
  (removed, destination) = (locating(name, records), lookup.destination(records, name))
  inherited = inherited_mail(name, destination, records, wanted)
  is_alone = stands_alone(name, records, inherited, wanted)
  added = records_for(name, destination, removed[0].ttl, is_alone)
  Step { task: :pin(name), removed, added: added + inherited }
}

// Gives up all of a name's addresses, so that no visitor is left behind on IPv6.
pub fn switch(name: Name, records: [Record], wanted: Move) -> Step {
  removed = locating(name, records)
  inherited = inherited_mail(name, wanted.to.destination(), records, wanted)
  is_alone = stands_alone(name, records, inherited, wanted)
  destination = match wanted.to.host {
    // A name that followed its old host by name follows the new one in the same way.
    some(host) if is_alone and removed[0].value is :alias(_) => Destination.host(host)
    else => wanted.to.destination()
  }

  added = records_for(name, destination, removed[0].ttl, is_alone)
  Step { task: :switch(name), removed, added: added + inherited }
}

// A new name is taken from any wildcard, so it may need copies of the MX records that it got there.
pub fn add_mail_host(
  name: Name,
  destination: Destination,
  ttl: Ttl?,
  records: [Record],
  wanted: Move,
) -> Step {
  is_needless = mail.needs_no_mx(name, destination, records, wanted)
  inherited = if is_needless { [] } else { copies_of_mx(name, records) }
  added = records_for(name, destination, ttl, inherited.is_empty())
  Step { task: :add_mail_host(name), added: added + inherited }
}

pub fn locating(name: Name, records: [Record]) -> List<Record> {
  records.filter(record => record.name == name and record.value.locates())
}

pub fn is_cname(name: Name, records: [Record]) -> Bool {
  records.any(record => record.name == name and record.value is :alias(_))
}

// Whether a name may be a CNAME. One that mail is sent to shouldn't become one (RFC 2181).
fn stands_alone(name: Name, records: [Record], inherited: [Record], wanted: Move) -> Bool {
  is_mail_host =
    records.filter_map(mail.host_of).any(host => lookup.answering_name(records, host) == name)
  name != wanted.domain
    and (is_cname(name, records) or not is_mail_host)
    and inherited.is_empty()
    and records.all(record => record.name != name or record.value.locates())
}

fn records_for(name: Name, destination: Destination, ttl: Ttl?, is_alone: Bool) -> List<Record> {
  values: List<Value> = match destination {
    :addresses(found) => found.map(address => Value.address(address))
    :host(host) => if is_alone { [:alias(host)] } else { [:address_alias(host)] }
    :endless => panic("a loop blocks the move before it's planned")
  }

  values.map(value => Record { name, value, ttl })
}

// A CNAME shares its target's MX records. If mail relies on that, it needs copies once it's cut.
fn inherited_mail(
  name: Name,
  destination: Destination,
  records: [Record],
  wanted: Move,
) -> List<Record> {
  if not is_cname(name, records) or lookup.mail_records(records, name).is_empty() { return [] }
  is_relied_on = mail.uses(records, wanted.domain).any(use => {
    use is :mailboxes(user)
      and lookup.trail(records, user).any(passed => lookup.answering_name(records, passed) == name)
      and not mail.needs_no_mx(user, destination, records, wanted)
  })

  if is_relied_on { copies_of_mx(name, records) } else { [] }
}

fn copies_of_mx(name: Name, records: [Record]) -> List<Record> {
  lookup.mail_records(records, name).map(mx => Record { ..mx, name })
}
