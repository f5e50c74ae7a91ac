// Draws small, tangled domains, and plans a move for each.
import random { Rng }
import ../../dns/aliases
import ../../dns/records { Record }
import ../../fixtures {
  a, aname, cname, domain, full, ip, mx, new_ip, ns, old_ip, plan_of, soa, srv, txt,
}
import ../handover { Handover }
import ../keeping
import ../move { Move }
import ../plan { Plan }
import ../planner
import ../retiring
import ../servers { Server }

const owners = ["@", "www", "mail", "shop", "*", "imap", "a.shop", "mail2", "*.shop", "_x"]

const targets = [
  "@", "www", "mail", "shop", "in", "b.shop", "_x", "x.mail", "old.example.", "post.example.",
]

const addresses = [old_ip, old_ip, "2001:db8::1", "192.0.2.99"]

fn random_record(edit rng: Rng) -> Record {
  (owner, target) = (owners[rng.below(owners.size)], targets[rng.below(targets.size)])
  match rng.below(12) {
    0..=3 => a(owner, addresses[rng.below(addresses.size)])
    4..=6 => cname(owner, target)
    7 => aname(owner, target)
    8 => mx(owner, u16(rng.below(2)), target)
    9 => mx("@", u16(rng.below(2)), target)
    10 => srv("_imaps._tcp", 993, target)
    else => txt(owner, "note")
  }
}

fn random_zone(edit rng: Rng) -> List<Record> {
  var zone = List<Record>()
  for _ in 0..rng.below(16) {
    record = Record { ..random_record(edit rng), ttl: [none, some(60), some(7200)][rng.below(3)] }
    is_repeat = zone.any(other => other.name == record.name and other.value == record.value)
    if not is_repeat and aliases.faults(zone + [record], domain).is_empty() { zone.push(record) }
  }

  zone
}

fn with_some(edit rng: Rng, zone: [Record], more: [Record]) -> List<Record> {
  var found: List<Record> = zone
  for record in more {
    is_repeat = found.any(other => other.name == record.name and other.value == record.value)
    if rng.below(3) > 0 or is_repeat { continue }
    if aliases.faults(found + [record], domain).is_empty() { found.push(record) }
  }

  found
}

fn random_move(edit rng: Rng, zone: [Record], takes_mail: Bool) -> Move {
  from = Server { addresses: [ip(old_ip)], host: "old.example" }
  to = match rng.below(3) {
    0 => Server { addresses: [ip(new_ip)] }
    1 => Server { host: "new.example" }
    else => Server { addresses: [ip(new_ip), ip("2001:db8::2")], host: "new.example" }
  }

  chosen = Map.of(owners.filter(_ => rng.below(3) == 0), name => (full(name), rng.below(2) == 0))
  places = move.places(zone, domain, from, chosen, takes_mail)
  Move { domain, from, to, moving: places.filter(p => p.moves).map(p => p.name), takes_mail }
}

pub fn random_plan(seed: Int, takes_mail: Bool) -> Plan {
  var rng = random.new(u64(seed))
  zone = random_zone(edit rng)
  wanted = random_move(edit rng, zone, takes_mail)
  plan.check(zone, wanted, planner.propose(zone, wanted)) else panic("the plan was refused")
}

const text_owners = [
  "@", "www", "mail", "*", "in", "_x", "_y", "a._x", "_y.mail", "_y.shop", "*.shop", "k._domainkey",
]

fn with_authority(edit rng: Rng, zone: [Record], host: Str) -> List<Record> {
  more = [ns("@", host), soa(host, [60, 90_000][rng.below(2)]), ns("branch", host)]
  zone + more
    .filter(_ => rng.below(2) == 0)
    .map(record => Record { ..record, ttl: [none, some(200_000)][rng.below(2)] })
}

// It has some of the old panel's records, perhaps with other TTLs, and some of its own.
fn random_panel(edit rng: Rng, zone: [Record]) -> List<Record> {
  var drawn =
    zone.filter(_ => rng.below(2) == 0) + random_zone(edit rng).filter(_ => rng.below(2) == 0)
  for i in 0..4 {
    drawn.push(txt(text_owners[rng.below(text_owners.size)], "verify={i}"))
  }

  var panel = List<Record>()
  for record in drawn {
    is_repeat = panel.any(other => other.name == record.name and other.value == record.value)
    if is_repeat or not aliases.faults(panel + [record], domain).is_empty() { continue }
    panel.push(Record { ..record, ttl: [record.ttl, none, some(14_400)][rng.below(3)] })
  }

  panel
}

pub fn random_change(seed: Int, takes_mail: Bool) -> (Plan, Handover) {
  var rng = random.new(u64(seed))
  bare = random_zone(edit rng)
  found = random_panel(edit rng, bare)
  zone = with_authority(edit rng, bare, "old.example.")
  panel = with_authority(edit rng, found, "new.example.")
  kept = keeping.choose(panel.filter(_ => rng.below(4) > 0), panel, zone, domain)
  handover = Handover { name_servers: ["a.example", "b.example"], panel, kept }
  wanted = Move { ..random_move(edit rng, zone, takes_mail), handover }
  (plan_of(zone, wanted), handover)
}

// These zones have more names that may go, and more records that point at them.
fn with_leftovers(edit rng: Rng, zone: [Record]) -> List<Record> {
  leftovers = [
    a("old", old_ip),
    a("old", "2001:db8::1"),
    cname("staging", "old"),
    cname("old", "shop"),
    cname("shop", "staging"),
    aname("www", "old"),
    cname("*", "old"),
    a("a.shop", old_ip),
    a("mail", "192.0.2.99"),
    txt("old", "note"),
    mx("old", 0, "post.example."),
    ns("branch", "staging"),
    srv("_sip._tcp", 5060, "b.shop"),
  ]

  with_some(edit rng, zone, leftovers)
}

// Half of these moves change the name servers too.
pub fn random_retirement(seed: Int, takes_mail: Bool) -> Plan {
  var rng = random.new(u64(seed))
  bare = random_zone(edit rng)
  zone = with_leftovers(edit rng, bare)
  with_random_choices(edit rng, zone, takes_mail)
}

fn with_random_choices(edit rng: Rng, zone: [Record], takes_mail: Bool) -> Plan {
  var wanted = random_move(edit rng, zone, takes_mail)
  if rng.below(2) == 0 {
    panel = random_panel(edit rng, zone)
    kept = keeping.choose(panel, panel, zone, domain)
    wanted.handover = Handover { name_servers: ["a.example", "b.example"], panel, kept }
  }

  hosts = move.host_names(zone)
  chosen = Map.of(hosts, name => (name, rng.below(3) > 0))
  unmarked = move.places(zone, domain, wanted.from, chosen, takes_mail)
  places = retiring.with_marks(unmarked, hosts.filter(_ => rng.below(3) > 0), zone, domain)
  wanted.moving = places.filter(p => p.moves).map(p => p.name)
  wanted.retired = places.filter(p => p.is_retired).map(p => p.name)
  plan_of(zone, wanted)
}

pub fn random_text_plan(seed: Int, takes_mail: Bool) -> Plan {
  var rng = random.new(u64(seed))
  includes = "include:spf.{domain} ~INCLUDE:Mail.{domain}. +include:shop.{domain}"
  spf = txt("news", "v=spf1 {includes} redirect=b.shop.{domain}")
  var more = List<Record>()
  for name in ["old", "www", "mail", "_x", "@", "*"] {
    more += [a(name, old_ip), txt(name, "id=7")]
  }

  for name in ["spf", "_dmarc", "k._domainkey", "mail", "shop", "*", "staging", "www"] {
    more += ["old", "@", "mail", "staging", "_x"].map(target => cname(name, target))
  }

  rng.shuffle(edit more)
  bare = with_some(edit rng, [spf], more)
  tangle = random_zone(edit rng)
  zone = with_some(edit rng, bare, tangle)
  with_random_choices(edit rng, zone, takes_mail)
}
