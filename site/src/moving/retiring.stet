// Which of the names that lead to the old server may be retired.
import ../dns/lookup
import ../dns/names { Name }
import ../dns/records { Record }
import ./mail { Use }
import ./mail_text
import ./move { Place }
import ./pointing

pub type Refusal =
  | top
  | www
  | answers_for_www
  | mail_app
  | shares_mx
  | carries_mail(Use)
  | pointed_at(by: Record)
  | carries_text(looked_up: Name)

pub fn Refusal.reason(self) -> Text {
  match self {
    :top => "It's the domain itself, which is the website's address."
    :www => "Many visitors reach the website by this name."
    :answers_for_www => "www has no record of its own, and relies on this one."
    :mail_app => "Mail apps look for this name, so it goes with the mail."
    :shares_mx =>
      "It's an alias that shares MX records, so mail to any address at this name would be lost."
    :carries_mail(use) => "It's needed by {use.text()}."
    :pointed_at(record) => "It's needed by the {record.value.kind()} record of {record.name}."
    :carries_text(name) => "It's needed to find the text that mail servers look up at {name}."
  }
}

// The names whose going could change the answer for this one.
fn relied_on(name: Name, records: [Record], domain: Name) -> List<Name> {
  if not names.is_within(name, domain) { return [] }
  owner = lookup.answering_name(records, name)
  if records.any(record => record.name == owner) { return [owner] }

  // Nothing answers, but a wildcard further up would if the nearest name that exists were emptied.
  nearest = owner.trim_prefix("*.")
  has_wildcard = records.any(record => {
    record.name.strip_prefix("*.") is some(above) and nearest.ends_with(".{above}")
  })

  if not has_wildcard { return [] }
  records.map(record => record.name).filter(other => names.is_within(other, nearest))
}

// The first reason that each name has to stay for.
fn refusals(places: [Place], records: [Record], domain: Name) -> Map<Name, Refusal> {
  claim result.has(domain) and result.has("www.{domain}")

  www = "www.{domain}"
  var found = Map<Name, Refusal>()
  found[domain] = :top
  found[www] = :www
  for place in places {
    if place.role == :mail_app { found[place.name] = :mail_app }
  }

  for name in relied_on(www, records, domain) { _ = found.get_or_insert(name, :answers_for_www) }

  // Mail for mail is kept even if only a wildcard's address answers for it.
  for use in mail.uses(records, domain) + [Use.mailboxes(mail.usual_host(domain))] {
    passed = mail.routes(records, use).flat_map(route => lookup.trail(records, route.host))
    for name in passed.flat_map(host => relied_on(host, records, domain)) {
      _ = found.get_or_insert(name, :carries_mail(use))
    }

    if use is :mailboxes(name) and pointing.is_cname(name, records) {
      _ = found.get_or_insert(name, :shares_mx)
    }
  }

  // The planner cuts an alias loose if it's one of the places, but edits nothing else that points.
  for record in records {
    target = record.value.target() else continue
    if record.value.locates() and places.any(place => place.name == record.name) { continue }
    for name in relied_on(target, records, domain) {
      _ = found.get_or_insert(name, :pointed_at(record))
    }
  }

  for detour in mail_text.detours(records, domain) {
    for name in detour.aliases + [detour.holder] {
      _ = found.get_or_insert(name, :carries_text(detour.start))
    }
  }

  found
}

// Retires each marked place that can be. `records` are those of the panel that's to be edited.
pub fn with_marks(places: [Place], marked: [Name], records: [Record], domain: Name) -> List<Place> {
  claim result.size == places.size
  claim every i, place in result {
    place.name == places[i].name
      and place.is_retired == (marked.has(place.name) and place.refusal is none)
      and place.moves == (places[i].moves and not place.is_retired)
  }

  claim every place in result {
    if place.name == domain or place.name == "www.{domain}" { place.refusal is not none }
  }

  refused = refusals(places, records, domain)
  places.map(place => {
    refusal: Refusal? = refused.get(place.name)
    is_retired = marked.has(place.name) and refusal is none
    Place { ..place, moves: place.moves and not is_retired, is_retired, refusal }
  })
}
