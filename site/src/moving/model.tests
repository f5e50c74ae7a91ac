// Plans moves for many small, tangled domains, and judges them with a name server of its own, which
// shares no code with the real lookup.
import random { Rng }
import ../dns/aliases
import ../dns/records { Record }
import ../fixtures {
  a, aname, cname, domain, full, ip, mx, new_ip, ns, old_ip, plan_of, soa, srv, txt,
}
import ../job/verdict
import ../writing/instructions
import ../writing/listing
import ./handover { Handover }
import ./keeping
import ./move { Move }
import ./plan { Plan }
import ./planner
import ./retiring
import ./servers { Server }

const owners = ["@", "www", "mail", "shop", "*", "imap", "a.shop", "mail2", "*.shop", "_x"]

const targets = [
  "@", "www", "mail", "shop", "in", "b.shop", "_x", "x.mail", "old.example.", "post.example.",
]

const addresses = [old_ip, old_ip, "2001:db8::1", "192.0.2.99"]

fn random_record(edit rng: Rng) -> Record {
  (owner, target) = (owners[rng.below(owners.size)], targets[rng.below(targets.size)])
  match rng.below(12) {
    0..=3 => a(owner, addresses[rng.below(addresses.size)])
    4..=6 => cname(owner, target)
    7 => aname(owner, target)
    8 => mx(owner, u16(rng.below(2)), target)
    9 => mx("@", u16(rng.below(2)), target)
    10 => srv("_imaps._tcp", 993, target)
    else => txt(owner, "note")
  }
}

fn random_zone(edit rng: Rng) -> List<Record> {
  var zone = List<Record>()
  for _ in 0..rng.below(16) {
    record = Record { ..random_record(edit rng), ttl: [none, some(60), some(7200)][rng.below(3)] }
    is_repeat = zone.any(other => other.name == record.name and other.value == record.value)
    if not is_repeat and aliases.faults(zone + [record], domain).is_empty() { zone.push(record) }
  }

  zone
}

fn random_move(edit rng: Rng, zone: [Record], takes_mail: Bool) -> Move {
  from = Server { addresses: [ip(old_ip)], host: "old.example" }
  to = match rng.below(3) {
    0 => Server { addresses: [ip(new_ip)] }
    1 => Server { host: "new.example" }
    else => Server { addresses: [ip(new_ip), ip("2001:db8::2")], host: "new.example" }
  }

  chosen = Map.of(owners.filter(_ => rng.below(3) == 0), name => (full(name), rng.below(2) == 0))
  places = move.places(zone, domain, from, chosen, takes_mail)
  Move { domain, from, to, moving: places.filter(p => p.moves).map(p => p.name), takes_mail }
}

// Walks down from the root a label at a time, as RFC 1034 does.
fn answers(zone: [Record], name: Str) -> List<Record> {
  var node = ""
  for label in reverse name.split('.').list() {
    child = ".{label}{node}"
    if not zone.any(record => ".{record.name}".ends_with(child)) {
      return zone.filter(record => record.name == "*{node}")
    }

    node = child
  }

  zone.filter(record => record.name == name)
}

fn ends(zone: [Record], name: Str) -> List<Text> {
  var found = List<Text>()
  for record in answers(zone, name) {
    match record.value {
      :alias(target) | :address_alias(target) => return ends(zone, target)
      :address(address) => found.push("{address}")
      else => {}
    }
  }

  if found.is_empty() { [name] } else { found.sorted() }
}

fn exchangers(zone: [Record], name: Str) -> List<(u16, Text)> {
  var found = List<(u16, Text)>()
  for record in answers(zone, name) {
    if record.value is :alias(target) { return exchangers(zone, target) }
    if record.value is :mail(priority, host) { found.push((priority, host)) }
  }

  found
}

fn is_old(found: [Text]) -> Bool { found.has(old_ip) or found.has("old.example") }

fn is_new(found: [Text]) -> Bool {
  found.all(end => end is "198.51.100.7" | "2001:db8::2" | "new.example")
}

// Where mail for a name goes. With `as_moved`, the old server is written as the new one.
fn mail_ends(zone: [Record], name: Str, as_moved: Bool = false) -> Set<Text> {
  var hosts = exchangers(zone, name)
  if hosts.is_empty() { hosts.push((0, name)) }
  Set.of(hosts.map(((priority, host)) => {
    found = ends(zone, host)
    if is_new(found) or (as_moved and is_old(found)) {
      "{priority} new"
    } else {
      "{priority} {found.join(" ")}"
    }
  }))
}

fn mailbox_names(zone: [Record]) -> List<Text> {
  found = zone.filter(record => {
    is_app = ["mail", "imap", "mail2"].any(label => record.name == full(label))
    record.value is :mail(..) or (not is_app and not exchangers(zone, record.name).is_empty())
  })

  found.map(record => record.name) + [domain]
}

fn random_plan(seed: Int, takes_mail: Bool) -> Plan {
  var rng = random.new(u64(seed))
  zone = random_zone(edit rng)
  wanted = random_move(edit rng, zone, takes_mail)
  plan.check(zone, wanted, planner.propose(zone, wanted)) else panic("the plan was refused")
}

const domain_count = 5000

test "mail that stays is never disturbed, at any step" {
  made = random_plan(each(0..domain_count), false)
  zone = made.before()
  for stage in made.stages {
    expect aliases.faults(stage, domain) == []
    for name in mailbox_names(zone) { expect mail_ends(stage, name) == mail_ends(zone, name) }
  }
}

test "mail that moves leaves the old server entirely, and other mail stays" {
  made = random_plan(each(0..domain_count), true)
  for stage in made.stages { expect aliases.faults(stage, domain) == [] }
  for name in mailbox_names(made.before()) {
    expect mail_ends(made.after(), name) == mail_ends(made.before(), name, as_moved: true)
  }
}

// The names that have mailboxes without being in `mailbox_names`: an alias called mail, and mail or
// a new name if it's given MX records by a wildcard.
fn borrowing_names(made: Plan) -> List<Text> {
  zone = made.before()
  fresh = made.after().map(record => record.name).filter(name => not zone.any(r => r.name == name))
  is_alias = zone.any(r => r.name == full("mail") and r.value.alias_target() is not none)
  (fresh + [full("mail")]).filter(name => {
    not exchangers(zone, name).is_empty() or (name == full("mail") and is_alias)
  })
}

fn without_priorities(found: Set<Text>) -> Set<Text> {
  var bare = Set<Text>()
  for end in found { bare.add(end.cut(' ').1 else panic("it has a priority")) }
  bare
}

test "mail for the mail alias, and for each new host under a wildcard, ends where it did" {
  made = random_plan(each(0..domain_count), each(false, true))
  as_moved = made.move.takes_mail
  for name in borrowing_names(made) {
    was = mail_ends(made.before(), name, as_moved)
    expect without_priorities(mail_ends(made.after(), name)) == without_priorities(was)
    for stage in made.stages {
      now = mail_ends(stage, name, as_moved)
      is_straight = exchangers(stage, name).is_empty()
      expect now == was or (is_straight and without_priorities(now) == without_priorities(was))
    }
  }
}

// Each address and outside host that mail for a name gets to.
fn reached(zone: [Record], name: Str, as_moved: Bool) -> List<Text> {
  var found = List<Text>()
  for end in without_priorities(mail_ends(zone, name, as_moved)) {
    for word in end.words() {
      if not word.ends_with(domain) { found.push(word) }
    }
  }

  found
}

test "whatever answers for mail, its mail still reaches all that it did" {
  made = random_plan(each(0..domain_count), each(false, true))
  were = reached(made.before(), full("mail"), made.move.takes_mail)
  for stage in made.stages {
    now = reached(stage, full("mail"), made.move.takes_mail)
    expect were.filter(end => not now.has(end)) == []
  }
}

test "each name ends up where it was meant to" {
  made = random_plan(each(0..domain_count), each(false, true))
  for record in made.before().filter(r => r.value.locates() and not r.name.starts_with("_")) {
    (was, now) = (ends(made.before(), record.name), ends(made.after(), record.name))
    expect if made.move.moving.has(record.name) { is_old(was) and is_new(now) } else { now == was }
  }
}

fn is_cname(zone: [Record], name: Str) -> Bool {
  answers(zone, name).any(record => record.value is :alias(_))
}

test "no MX record is made to point at a CNAME" {
  made = random_plan(each(0..domain_count), each(false, true))
  for (_, host) in exchangers(made.after(), domain) {
    expect not is_cname(made.after(), host) or is_cname(made.before(), host)
  }
}

// What follows is a sender that remembers. Each answer that it uses is from the present stage, or
// from an earlier one whose TTL hasn't run out. The steps take no time, apart from the waits.

fn waited(made: Plan, from: Int, to: Int) -> Int {
  made.steps[from..to].sum(step => if step.task is :wait(seconds, _) { seconds } else { 0 })
}

// The stages from which the sender may still have a name's MX records, or else its addresses.
fn remembered(made: Plan, name: Str, is_for_mx: Bool, since: Int, now: Int) -> List<Int> {
  var found = List<Int>()
  for at in since..=now {
    answer = answers(made.stages[at], name).filter(record => {
      if is_for_mx { record.value is :mail(..) | :alias(_) } else { record.value.locates() }
    })

    ttl = answer.map(record => record.ttl else 14_400).min() else 14_400
    if at == now or waited(made, at, now) < ttl { found.push(at) }
  }

  found
}

// `since` is the stage at which the sender could first have heard of the name.
fn cached_ends(made: Plan, name: Str, since: Int, now: Int) -> Set<Text> {
  var found = Set<Text>()
  for at in remembered(made, name, false, since, now) {
    if answers(made.stages[at], name).filter_map(r => r.value.alias_target()).first()
        is some(next) {
      for end in cached_ends(made, next, at, now) { found.add(end) }
    } else {
      found.add(ends(made.stages[at], name).join(" "))
    }
  }

  found
}

// Each priority and end that the sender might try. `asked` is the name whose MX records it's got
// to.
fn cached_mail_ends(made: Plan, name: Str, asked: Str, since: Int, now: Int) -> Set<Text> {
  var found = Set<Text>()
  for at in remembered(made, asked, true, since, now) {
    answer = answers(made.stages[at], asked)
    if answer.first()?.value is some(:alias(next)) {
      for end in cached_mail_ends(made, name, next, at, now) { found.add(end) }
      continue
    }

    var hosts = exchangers(made.stages[at], asked)
    if hosts.is_empty() { hosts.push((0, name)) }
    for (priority, host) in hosts {
      for end in cached_ends(made, host, at, now) { found.add("{priority} {end}") }
    }
  }

  found
}

test "mail that stays isn't sent astray by what other servers remember" {
  made = random_plan(each(0..domain_count), false)
  for name in mailbox_names(made.before()) {
    for now in 0..made.stages.size {
      expect cached_mail_ends(made, name, name, 0, now) == mail_ends(made.before(), name)
    }
  }
}

test "nor is mail for the mail alias, or for a new host under a wildcard" {
  made = random_plan(each(0..domain_count), false)
  for name in borrowing_names(made) {
    for now in 0..made.stages.size {
      expect without_priorities(cached_mail_ends(made, name, name, 0, now))
        == without_priorities(mail_ends(made.before(), name))
    }
  }
}

test "mail doesn't move until its mailboxes are ready" {
  made = random_plan(each(0..domain_count), true)
  ready = made.steps.find_where(step => step.task == :prepare_mailboxes) else made.steps.size
  for name in mailbox_names(made.before()) {
    for stage in made.stages[..ready + 1] {
      expect mail_ends(stage, name) == mail_ends(made.before(), name)
    }
  }
}

// What follows is a person who changes the name servers too, and makes each edit that's listed.

const text_owners = [
  "@", "www", "mail", "*", "in", "_x", "_y", "a._x", "_y.mail", "_y.shop", "*.shop", "k._domainkey",
]

fn with_authority(edit rng: Rng, zone: [Record], host: Str) -> List<Record> {
  more = [ns("@", host), soa(host, [60, 90_000][rng.below(2)]), ns("branch", host)]
  zone + more
    .filter(_ => rng.below(2) == 0)
    .map(record => Record { ..record, ttl: [none, some(200_000)][rng.below(2)] })
}

// It has some of the old panel's records, perhaps with other TTLs, and some of its own.
fn random_panel(edit rng: Rng, zone: [Record]) -> List<Record> {
  var drawn =
    zone.filter(_ => rng.below(2) == 0) + random_zone(edit rng).filter(_ => rng.below(2) == 0)
  for i in 0..4 {
    drawn.push(txt(text_owners[rng.below(text_owners.size)], "verify={i}"))
  }

  var panel = List<Record>()
  for record in drawn {
    is_repeat = panel.any(other => other.name == record.name and other.value == record.value)
    if is_repeat or not aliases.faults(panel + [record], domain).is_empty() { continue }
    panel.push(Record { ..record, ttl: [record.ttl, none, some(14_400)][rng.below(3)] })
  }

  panel
}

fn random_change(seed: Int, takes_mail: Bool) -> (Plan, Handover) {
  var rng = random.new(u64(seed))
  bare = random_zone(edit rng)
  found = random_panel(edit rng, bare)
  zone = with_authority(edit rng, bare, "old.example.")
  panel = with_authority(edit rng, found, "new.example.")
  kept = keeping.choose(panel.filter(_ => rng.below(4) > 0), panel, zone, domain)
  handover = Handover { name_servers: ["a.example", "b.example"], panel, kept }
  wanted = Move { ..random_move(edit rng, zone, takes_mail), handover }
  (plan_of(zone, wanted), handover)
}

// The new panel after each step.
fn followed(made: Plan, start: [Record]) -> List<List<Record>> {
  var panel: List<Record> = start, found = List<List<Record>>()
  for index in 0..made.steps.size {
    for change in instructions.edits(made, index) {
      record = change.record()
      at = panel.find_where(other => other.name == record.name and other.value == record.value)
      expect (at is none) == (change is :add(_))
      if at is some(there) { _ = panel.remove(there) }
      if change is not :remove(_) { panel.push(record) }
    }

    found.push(panel)
  }

  found
}

fn is_own(record: Record) -> Bool {
  record.name == domain and record.value.kind() is "NS" | "SOA"
}

fn contents(panel: [Record]) -> List<Text> {
  panel.map(r => "{r.name} {r.ttl else 14_400} {r.value.kind()} {r.value.for_panel()}").sorted()
}

const change_count = 2000

test "while either panel may answer, they differ only in their own records and the kept text" {
  (made, change) = random_change(each(0..change_count), each(false, true))
  panels = followed(made, change.panel)
  expected = made.before().filter(r => not is_own(r)) + change.panel.filter(is_own) + change.kept
  for panel in panels[1..4] { expect contents(panel) == contents(expected) }
  for panel in panels {
    expect change.panel.filter(is_own).all(r => panel.has(r)) and change.kept.all(r => panel.has(r))
  }

  // The later steps end where New records says, and pasting the matched panel again gives no edit.
  last = panels[panels.size - 1].filter(record => not is_own(record))
  expect contents(last) == contents(made.after().filter(record => not is_own(record)))
  expect listing.list(made).size == last.size
  again = Handover { ..change, panel: panels[1] }
  expect again.steps(made.before(), domain)[1].task == :match_panels([])
}

test "once the new panel may answer, its mail reaches what the old one's did, unless it's moved" {
  (made, change) = random_change(each(0..change_count), each(false, true))
  zone = made.before()
  for index, panel in followed(made, change.panel) {
    if index < 2 { continue }
    expect aliases.faults(panel, domain) == []
    as_moved = made.move.takes_mail and index >= 4
    for name in mailbox_names(zone) {
      expect mail_ends(panel, name, as_moved) == mail_ends(zone, name, as_moved)
    }

    now = reached(panel, full("mail"), as_moved)
    expect reached(zone, full("mail"), as_moved).all(end => now.has(end))
  }
}

test "kept text changes no other answer for a name without an underscore" {
  (made, change) = random_change(each(0..change_count), false)
  name = full(each("www", "mail", "in", "shop", "b.shop", "x.mail", "other"))
  (were, are) = (answers(made.before(), name), answers(made.before() + change.kept, name))
  expect are.filter(record => not change.kept.has(record)) == were
}

test "nor is mail that stays sent astray by what's remembered from either panel" {
  (made, _) = random_change(each(0..change_count), false)
  for name in mailbox_names(made.before()) {
    for now in 0..made.stages.size {
      expect cached_mail_ends(made, name, name, 0, now) == mail_ends(made.before(), name)
    }
  }
}

// What follows is a person who also asks to retire some of the names, whatever they're used for.

// These zones have more names that may go, and more records that point at them.
fn with_leftovers(edit rng: Rng, zone: [Record]) -> List<Record> {
  leftovers = [
    a("old", old_ip),
    a("old", "2001:db8::1"),
    cname("staging", "old"),
    cname("old", "shop"),
    cname("shop", "staging"),
    aname("www", "old"),
    cname("*", "old"),
    a("a.shop", old_ip),
    a("mail", "192.0.2.99"),
    txt("old", "note"),
    mx("old", 0, "post.example."),
    ns("branch", "staging"),
    srv("_sip._tcp", 5060, "b.shop"),
  ]

  with_some(edit rng, zone, leftovers)
}

fn with_some(edit rng: Rng, zone: [Record], more: [Record]) -> List<Record> {
  var found: List<Record> = zone
  for record in more {
    is_repeat = found.any(other => other.name == record.name and other.value == record.value)
    if rng.below(3) > 0 or is_repeat { continue }
    if aliases.faults(found + [record], domain).is_empty() { found.push(record) }
  }

  found
}

// Half of these moves change the name servers too.
fn random_retirement(seed: Int, takes_mail: Bool) -> Plan {
  var rng = random.new(u64(seed))
  bare = random_zone(edit rng)
  zone = with_leftovers(edit rng, bare)
  with_random_choices(edit rng, zone, takes_mail)
}

fn with_random_choices(edit rng: Rng, zone: [Record], takes_mail: Bool) -> Plan {
  var wanted = random_move(edit rng, zone, takes_mail)
  if rng.below(2) == 0 {
    panel = random_panel(edit rng, zone)
    kept = keeping.choose(panel, panel, zone, domain)
    wanted.handover = Handover { name_servers: ["a.example", "b.example"], panel, kept }
  }

  hosts = move.host_names(zone)
  chosen = Map.of(hosts, name => (name, rng.below(3) > 0))
  unmarked = move.places(zone, domain, wanted.from, chosen, takes_mail)
  places = retiring.with_marks(unmarked, hosts.filter(_ => rng.below(3) > 0), zone, domain)
  wanted.moving = places.filter(p => p.moves).map(p => p.name)
  wanted.retired = places.filter(p => p.is_retired).map(p => p.name)
  plan_of(zone, wanted)
}

const retirement_count = 2500

fn is_removable(record: Record, made: Plan) -> Bool {
  made.move.retired.has(record.name) and record.value.kind() is "A" | "AAAA" | "CNAME" | "ALIAS"
}

test "only the last step edits a retired name's addresses and aliases, and it edits nothing else" {
  made = random_retirement(each(0..retirement_count), each(false, true))
  panels =
    followed(made, if made.move.handover is some(change) { change.panel } else { made.before() })
  last = panels.size - 1
  expect (made.steps[last].task == :remove_retired) == not made.move.retired.is_empty()
  expect panels[last] == panels[last - 1].filter(record => not is_removable(record, made))
    or made.move.retired.is_empty()

  pasted = contents(made.before().filter(record => is_removable(record, made)))
  for panel in panels[if made.move.handover is none { 0 } else { 1 }..last] {
    expect contents(panel.filter(record => is_removable(record, made))) == pasted
  }
}

test "retiring strands no other name, and no record that points at one" {
  made = random_retirement(each(0..retirement_count), each(false, true))
  (zone, after) = (made.before(), made.after())
  for record in zone.filter(r => r.value.locates() and not r.name.starts_with("_")) {
    if made.move.retired.has(record.name) { continue }
    now = ends(after, record.name)
    expect if made.move.moving.has(record.name) {
      is_new(now)
    } else {
      now == ends(zone, record.name)
    }
  }

  ready = made.stages[made.steps.size - 1]
  for name in after.filter_map(record => record.value.target()) + [domain, full("www")] {
    expect ends(after, name) == ends(ready, name)
  }
}

test "retiring loses no mail, even from a sender that remembers" {
  made = random_retirement(each(0..retirement_count), each(false, true))
  (zone, as_moved) = (made.before(), made.move.takes_mail)
  for now, stage in made.stages {
    expect aliases.faults(stage, domain) == []
    for name in mailbox_names(zone) {
      expect mail_ends(stage, name, as_moved) == mail_ends(zone, name, as_moved)
      expect as_moved or cached_mail_ends(made, name, name, 0, now) == mail_ends(zone, name)
    }

    still = reached(stage, full("mail"), as_moved)
    expect reached(zone, full("mail"), as_moved).all(end => still.has(end))
  }
}

// What follows is a mail server that looks up text, in zones where aliases lead to it.

const text_names = ["_dmarc", "k._domainkey", "other._domainkey", "spf", "mail", "shop", "b.shop"]

fn random_text_plan(seed: Int, takes_mail: Bool) -> Plan {
  var rng = random.new(u64(seed))
  includes = "include:spf.{domain} ~INCLUDE:Mail.{domain}. +include:shop.{domain}"
  spf = txt("news", "v=spf1 {includes} redirect=b.shop.{domain}")
  var more = List<Record>()
  for name in ["old", "www", "mail", "_x", "@", "*"] {
    more += [a(name, old_ip), txt(name, "id=7")]
  }

  for name in ["spf", "_dmarc", "k._domainkey", "mail", "shop", "*", "staging", "www"] {
    more += ["old", "@", "mail", "staging", "_x"].map(target => cname(name, target))
  }

  rng.shuffle(edit more)
  bare = with_some(edit rng, [spf], more)
  tangle = random_zone(edit rng)
  zone = with_some(edit rng, bare, tangle)
  with_random_choices(edit rng, zone, takes_mail)
}

// The aliases on the way from a name, and the text at the end.
fn text_search(zone: [Record], name: Str) -> (List<Record>, List<Record>) {
  found = answers(zone, name)
  alias = found.first_where(record => record.value is :alias(_))
    else return ([], found.filter(record => record.value is :text(_)))
  (passed, texts) = text_search(zone, alias.value.target() else panic("it's an alias"))
  ([alias] + passed, texts)
}

const text_count = 2500

test "after every step, mail finds the text that it did, or the notice says which name won't" {
  made = random_text_plan(each(0..text_count), each(false, true))
  (zone, said) = (made.before(), verdict.of(:ready(made)))
  for name in text_names {
    texts = text_search(zone, full(name)).1
    is_lost = made.stages.any(stage => {
      texts.any(text => not text_search(stage, full(name)).1.has(text))
    })

    // The keys that have no records of their own are named together.
    is_other_key = name.ends_with("_domainkey") and not zone.any(r => r.name == full(name))
    shown = full(if is_other_key { "*._domainkey" } else { name })
    expect " {said.headline} {said.detail}".contains(" {shown} loses its text") == is_lost
    expect not is_lost or said.tone == :caught
  }
}

test "an alias on the way to that text is only replaced for mail or visitors, and never retired" {
  made = random_text_plan(each(0..text_count), each(false, true))
  zone = made.before()
  for name in text_names {
    (passed, texts) = text_search(zone, full(name))
    if passed.is_empty() or texts.is_empty() { continue }
    for record in passed + texts { expect not made.move.retired.has(record.name) }
    for alias in passed {
      is_for_mail = ["mail", "imap", "mail2"].any(label => alias.name == full(label))
        or zone.any(r => r.value is :mail(..) | :service(..) and r.value.target() == alias.name)
      is_for_visitors = alias.name == full("www") or alias.name.starts_with("*")

      // Adding mail takes it from a wildcard, text and all, so its aliases can't follow that.
      is_parted = made.steps.any(step => step.task == :add_mail_host(full("mail")))
        and alias.value.target() is some(target)
        and ".{target}".ends_with(".{full("mail")}")
      expect is_for_mail
        or is_for_visitors
        or is_parted
        or made.stages.all(stage => stage.has(alias))
    }
  }
}
