// Works out where mail goes, and whether a change of records has left it going there.
import addr { Addr }
import ../dns/lookup { Destination }
import ../dns/names { Name }
import ../dns/records { Record }
import ../dns/resolving
import ./delivery
import ./harm
import ./move { Move }
import ./servers { Server }

// A name that mail depends on.
pub type Use =
  | mailboxes(Name)  // It comes after the @ in an email address.
  | service(Name)    // A mail app looks up its SRV records, as with _imaps._tcp.
  | app(Name)        // It's typed into a mail app or a browser, as with imap or webmail.

pub fn Use.text(self) -> Text {
  match self {
    :mailboxes(name) => "mail for @{name}"
    :service(name) | :app(name) => name
  }
}

pub data Route { priority: u16 = 0, port: u16 = 0, host: Name, destination: Destination }

const app_labels = [
  "mail", "email", "webmail", "smtp", "imap", "pop", "mx", "autodiscover", "autoconfig",
]

const service_labels = [
  "_submission", "_submissions", "_smtp", "_smtps", "_imap", "_imaps", "_pop3", "_pop3s",
  "_autodiscover",
]

const digits = ascii_set("0123456789")

pub fn is_app_name(name: Str, domain: Str) -> Bool {
  name != domain and app_labels.has(names.first_label(name).trim_end_chars(digits))
}

// The host that a record sends mail or a mail app to.
pub fn host_of(record: Record) -> Name? {
  match record.value {
    :mail(_, host) => host
    :service(_, _, _, host) if service_labels.has(names.first_label(record.name)) => host
    else => none
  }
}

// An alias shares the MX records of its target, so it can have mailboxes too. Nobody has an address
// at a name like imap, though, unless it has MX records of its own.
fn use_of(record: Record, records: [Record], domain: Str) -> Use? {
  name = record.name
  match record.value {
    :mail(..) => :mailboxes(name)
    :service(..) if host_of(record) is not none => :service(name)
    _ if record.value.locates() and is_app_name(name, domain) => :app(name)
    :alias(_) if not lookup.mail_records(records, name).is_empty() => :mailboxes(name)
    else => none
  }
}

// The one mail app's name that people have addresses at too.
pub fn usual_host(domain: Str) -> Name { "mail.{domain}" }

// `added` has the mail hosts that a plan adds, to which a wildcard may give MX records today.
pub fn uses(records: [Record], domain: Name, added: [Name] = []) -> List<Use> {
  claim every name: Name {
    result.has(:mailboxes(name)) == delivery.has_mailboxes(name, records, domain, added)
  }

  var found: List<Use> = [:mailboxes(domain)]
  for at, record in records {
    invariant every name: Name {
      found.has(:mailboxes(name))
        == (name == domain
          or any done in records[..at] { use_of(done, records, domain) == some(:mailboxes(name)) })
    }

    if use_of(record, records, domain) is some(use) and not found.has(use) { found.push(use) }
  }

  usual = usual_host(domain)
  is_alias = records.any(r => r.name == usual and r.value.alias_target() is not none)
  has_mail = is_alias or not lookup.mail_records(records, usual).is_empty()
  if has_mail and not found.has(:mailboxes(usual)) { found.push(:mailboxes(usual)) }
  spec pasted = found
  for at, name in added {
    invariant every other: Name {
      found.has(:mailboxes(other))
        == (pasted.has(:mailboxes(other))
          or (added[..at].has(other) and lookup.mail_records(records, other).size > 0))
    }

    if not lookup.mail_records(records, name).is_empty() and not found.has(:mailboxes(name)) {
      found.push(:mailboxes(name))
    }
  }

  found
}

fn route_to(host: Name, records: [Record], priority: u16 = 0, port: u16 = 0) -> Route {
  claim result.priority == priority and result.destination == lookup.destination(records, host)
  claim every address: Addr {
    result.destination.includes(address) == harm.leads_to(records, host, address)
  }

  claim every outside: Name, domain: Name {
    (result.destination == :host(outside) and is_outside(outside, domain))
      == harm.ends_outside(records, host, outside, domain)
  }

  Route { priority, port, host, destination: lookup.destination(records, host) }
}

fn route_of(record: Record, records: [Record]) -> Route {
  match record.value {
    :mail(priority, host) => route_to(host, records, priority)
    :service(priority, _, port, host) => route_to(host, records, priority, port)
    else => panic("only MX and SRV records have routes")
  }
}

// With no MX record, mail goes to the name's own address (RFC 5321).
pub fn routes(records: [Record], use: Use) -> List<Route> {
  claim if use is :mailboxes(name) {
    every priority: u16, destination: Destination {
      delivery.delivers(records, name, priority, destination) == (any route in result {
        route.priority == priority and route.destination == destination
      })
    }
  }

  claim if use is :mailboxes(name) {
    every address: Addr {
      harm.reaches(records, name, address)
        == (any route in result { route.destination.includes(address) })
    }
  }

  claim if use is :mailboxes(name) {
    every outside: Name, domain: Name {
      harm.reaches_outside(records, name, outside, domain)
        == (is_outside(outside, domain)
          and any route in result { route.destination == :host(outside) })
    }
  }

  match use {
    :mailboxes(name) => {
      found = lookup.mail_records(records, name)
      if found.is_empty() { return [route_to(name, records)] }

      prove records.has(found[0]) and resolving.finds_mx(records, name, found[0], records.size)
      listed = found.map(mx => route_of(mx, records))
      prove every i, mx in found {
        records.has(mx)
          and resolving.finds_mx(records, name, mx, records.size)
          and mx.value is :mail(_, host)
          and every address: Addr {
            listed[i].destination.includes(address) == harm.leads_to(records, host, address)
          }
      }

      listed
    }
    :service(name) => {
      found = records.filter(record => record.name == name and record.value is :service(..))
      found.map(record => route_of(record, records))
    }
    :app(name) => [route_to(name, records)]
  }
}

// All that the domain's mail may be sent to, whatever the priorities.
pub data Reach { addresses: List<Addr> = [], hosts: List<Name> = [] }

pub fn reach(records: [Record], domain: Name) -> Reach {
  claim every address: Addr {
    result.addresses.has(address) == harm.reaches(records, domain, address)
  }

  claim every host: Name {
    result.hosts.has(host) == harm.reaches_outside(records, domain, host, domain)
  }

  all = routes(records, :mailboxes(domain))
  var found = Reach {}
  for at, route in all {
    invariant every address: Addr {
      found.addresses.has(address) == (any done in all[..at] { done.destination.includes(address) })
    }

    invariant every host: Name {
      found.hosts.has(host)
        == (is_outside(host, domain) and any done in all[..at] { done.destination == :host(host) })
    }

    match route.destination {
      :addresses(listed) =>
        found.addresses += listed.filter(address => not found.addresses.has(address))
      :host(host) if is_outside(host, domain) and not found.hosts.has(host) =>
        found.hosts.push(host)
      else => {}
    }
  }

  found
}

pub fn Reach.is_empty(self) -> Bool { @addresses.is_empty() and @hosts.is_empty() }

pub fn Reach.is_within(self, other: Reach) -> Bool {
  @addresses.all(address => other.addresses.has(address))
    and @hosts.all(host => other.hosts.has(host))
}

pub fn Reach.text(self) -> Text { (@addresses.map(address => "{address}") + @hosts).join(", ") }

// Whether a server holds any of the domain's mailboxes.
pub fn is_delivered_to(server: Server, records: [Record], domain: Name) -> Bool {
  uses(records, domain).any(use => {
    use is :mailboxes(_) and routes(records, use).any(route => server.is_among(route.destination))
  })
}

// A route may change its host's name, but only an explicit move may change where it ends.
pub fn may_become(before: Route, after: Route, move: Move) -> Bool {
  was_moved = move.takes_mail
    and move.from.is_among(before.destination)
    and move.to.is_all_of(after.destination)
  before.priority == after.priority
    and before.port == after.port
    and (before.destination == after.destination or was_moved)
}

// Whether mail is being moved, and has gone from either server to the new one.
fn has_moved(was: Destination, now: Destination, move: Move) -> Bool {
  move.takes_mail and (move.from.is_among(was) or move.to.is_all_of(was)) and move.to.is_all_of(now)
}

// Whether a name that only borrows its MX records could do without them, if it led to `own`.
pub fn needs_no_mx(name: Name, own: Destination, records: [Record], move: Move) -> Bool {
  is_usual = name == usual_host(move.domain)
  name != move.domain
    and records.all(r => r.name != name or (is_usual and r.value is not :mail(..)))
    and routes(records, :mailboxes(name)).all(route => {
      route.destination == own or has_moved(route.destination, own, move)
    })
}

pub fn keeps_routes(use: Use, before: [Record], after: [Record], move: Move) -> Bool {
  claim if result and use is :mailboxes(name) {
    delivery.goes_where_it_did(name, before, after, move)
      or delivery.goes_straight_there(name, before, after, move)
  }

  claim if result and use is :mailboxes(name) { harm.is_spared(name, before, after, move) }

  (were, are) = (routes(before, use), routes(after, use))
  is_same = were.all(was => are.any(now => may_become(was, now, move)))
    and are.all(now => were.any(was => may_become(was, now, move)))
  if is_same { return true }
  use is :mailboxes(name)
    and lookup.mail_records(after, name).is_empty()
    and needs_no_mx(name, lookup.destination(after, name), before, move)
}

pub fn always_keeps_routes(
  before: [Record],
  stages: [List<Record>],
  move: Move,
  added: [Name],
) -> Bool {
  claim if result {
    every stage in stages { delivery.is_safe(before, stage, move, added) }
  }

  claim if result {
    every stage in stages {
      every name: Name {
        if delivery.has_mailboxes(name, before, move.domain, added) {
          harm.is_spared(name, before, stage, move)
        }
      }
    }
  }

  watched = uses(before, move.domain, added)
  stages.all(stage => watched.all(use => keeps_routes(use, before, stage, move)))
}

// Whether a destination still has each address, or the outside host, that an earlier one had.
pub fn covers(now: Destination, was: Destination, move: Move) -> Bool {
  has_moved(was, now, move) or match was {
    :addresses(found) => now is :addresses(kept) and found.all(address => kept.has(address))
    :host(host) => now == was or not is_outside(host, move.domain)
    :endless => true
  }
}

// An empty host means that there's no mail service.
pub fn is_outside(host: Str, domain: Str) -> Bool {
  not host.is_empty() and not names.is_within(host, domain)
}

// This asks less than `keeps_routes`, so it can be asked of a name that only a wildcard address
// covers.
pub fn loses_nothing(name: Name, before: [Record], after: [Record], move: Move) -> Bool {
  claim if result and not move.takes_mail { harm.loses_nothing(name, before, after, move.domain) }

  (were, are) = (routes(before, :mailboxes(name)), routes(after, :mailboxes(name)))
  were.all(was => are.any(now => covers(now.destination, was.destination, move)))
}

// Whether nothing that mail depends on still leads to the old server.
pub fn has_left(before: [Record], after: [Record], move: Move, added: [Name]) -> Bool {
  claim if result { delivery.has_left(before, after, move, added) }

  uses(before, move.domain, added)
    .all(use => routes(after, use).all(route => not move.from.is_among(route.destination)))
}
