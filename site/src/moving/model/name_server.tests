// A name server, and a sender that asks it. They share no code with the real lookup, so that one
// slip can't change both.
import ../../dns/records { Record }
import ../../fixtures { domain, full, old_ip }
import ../plan { Plan }

// Walks down from the root a label at a time, as RFC 1034 does.
pub fn answers(zone: [Record], name: Str) -> List<Record> {
  var node = ""
  for label in reverse name.split('.').list() {
    child = ".{label}{node}"
    if not zone.any(record => ".{record.name}".ends_with(child)) {
      return zone.filter(record => record.name == "*{node}")
    }

    node = child
  }

  zone.filter(record => record.name == name)
}

pub fn ends(zone: [Record], name: Str) -> List<Text> {
  var found = List<Text>()
  for record in answers(zone, name) {
    match record.value {
      :alias(target) | :address_alias(target) => return ends(zone, target)
      :address(address) => found.push("{address}")
      else => {}
    }
  }

  if found.is_empty() { [name] } else { found.sorted() }
}

pub fn is_cname(zone: [Record], name: Str) -> Bool {
  answers(zone, name).any(record => record.value is :alias(_))
}

pub fn exchangers(zone: [Record], name: Str) -> List<(u16, Text)> {
  var found = List<(u16, Text)>()
  for record in answers(zone, name) {
    if record.value is :alias(target) { return exchangers(zone, target) }
    if record.value is :mail(priority, host) { found.push((priority, host)) }
  }

  found
}

pub fn is_old(found: [Text]) -> Bool { found.has(old_ip) or found.has("old.example") }

pub fn is_new(found: [Text]) -> Bool {
  found.all(end => end is "198.51.100.7" | "2001:db8::2" | "new.example")
}

// Where mail for a name goes. With `as_moved`, the old server is written as the new one.
pub fn mail_ends(zone: [Record], name: Str, as_moved: Bool = false) -> Set<Text> {
  var hosts = exchangers(zone, name)
  if hosts.is_empty() { hosts.push((0, name)) }
  Set.of(hosts.map(((priority, host)) => {
    found = ends(zone, host)
    if is_new(found) or (as_moved and is_old(found)) {
      "{priority} new"
    } else {
      "{priority} {found.join(" ")}"
    }
  }))
}

pub fn without_priorities(found: Set<Text>) -> Set<Text> {
  var bare = Set<Text>()
  for end in found { bare.add(end.cut(' ').1 else panic("it has a priority")) }
  bare
}

// Each address and outside host that mail for a name gets to.
pub fn reached(zone: [Record], name: Str, as_moved: Bool) -> List<Text> {
  var found = List<Text>()
  for end in without_priorities(mail_ends(zone, name, as_moved)) {
    for word in end.words() {
      if not word.ends_with(domain) { found.push(word) }
    }
  }

  found
}

pub fn mailbox_names(zone: [Record]) -> List<Text> {
  found = zone.filter(record => {
    is_app = ["mail", "imap", "mail2"].any(label => record.name == full(label))
    record.value is :mail(..) or (not is_app and not exchangers(zone, record.name).is_empty())
  })

  found.map(record => record.name) + [domain]
}

// The names that have mailboxes without being in `mailbox_names`: an alias called mail, and mail or
// a new name if it's given MX records by a wildcard.
pub fn borrowing_names(made: Plan) -> List<Text> {
  zone = made.before()
  fresh = made.after().map(record => record.name).filter(name => not zone.any(r => r.name == name))
  is_alias = zone.any(r => r.name == full("mail") and r.value.alias_target() is not none)
  (fresh + [full("mail")]).filter(name => {
    not exchangers(zone, name).is_empty() or (name == full("mail") and is_alias)
  })
}

// The aliases on the way from a name, and the text at the end.
pub fn text_search(zone: [Record], name: Str) -> (List<Record>, List<Record>) {
  found = answers(zone, name)
  alias = found.first_where(record => record.value is :alias(_))
    else return ([], found.filter(record => record.value is :text(_)))
  (passed, texts) = text_search(zone, alias.value.target() else panic("it's an alias"))
  ([alias] + passed, texts)
}
