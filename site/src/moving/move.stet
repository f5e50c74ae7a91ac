// What's being moved, and from where to where.
import ../dns/lookup
import ../dns/names { Name }
import ../dns/records { Record }
import ./handover { Handover }
import ./mail
import ./mail_text
import ./retiring { Refusal }
import ./servers { Server }

pub data Move {
  domain: Name,
  from: Server,
  to: Server,
  moving: List<Name>,  // The names that are to end up at the new server.
  takes_mail: Bool,
  has_dig_row: Bool = false,        // The paste may show only what's left of its TTLs.
  left_out: List<List<Text>> = [],  // The pasted lines of each row that gave no record.
  handover: Handover? = none,       // It's none if the name servers stay.
  retired: List<Name> = [],         // The names that are to lose their addresses and aliases.
}

pub type Role =
  | website
  | mail_app    // A name that's typed into a mail app, such as imap. It always goes with the mail.
  | mail_host   // A name of another kind that mail is sent to, and that isn't the main site's.
  | hosting     // One of the old host's own services, such as its control panel.
  | text_alias  // An alias on the way to mail's text. It stays one, and goes where its target does.

// A name that leads to the old server.
pub data Place {
  name: Name,
  role: Role,
  moves: Bool,
  is_retired: Bool = false,
  refusal: Refusal? = none,  // Why it can't be retired.
}

// Every name that leads somewhere. Labels such as _dmarc aren't for hosts, so they're left alone.
pub fn host_names(records: [Record]) -> List<Name> {
  var found = List<Name>()
  for record in records {
    if record.value.locates() and not record.name.starts_with("_") and not found.has(record.name) {
      found.push(record.name)
    }
  }

  found
}

const hosting_labels = ["cpanel", "whm", "webdisk", "cpcalendars", "cpcontacts", "mta-sts"]

pub fn role_of(name: Name, records: [Record], domain: Str) -> Role {
  if name == domain or name == "www.{domain}" { return :website }
  if mail.is_app_name(name, domain) { return :mail_app }
  if records.any(record => mail.host_of(record) == name) { return :mail_host }
  serves_names = records.any(record => record.value == :name_server(name))
  if serves_names or hosting_labels.has(names.first_label(name)) { :hosting } else { :website }
}

// It's none for a name that follows its target.
table moves(role: Role, chosen: Bool?, leads_to_text: Bool, takes_mail: Bool) -> Bool? {
  :mail_app   | _            | _     | _ => takes_mail
  :text_alias | _            | _     | _ => none
  _           | some(choice) | _     | _ => choice
  :mail_host  | none         | _     | _ => takes_mail
  _           | none         | true  | _ => none
  :website    | none         | false | _ => true
  :hosting    | none         | false | _ => false
}

// Visitors use www and a wildcard, so those can still be ticked or unticked by hand.
fn is_for_visitors(name: Name, domain: Str) -> Bool {
  name == "www.{domain}" or name.starts_with("*")
}

// `chosen` has the names that were ticked or unticked by hand.
pub fn places(
  records: [Record],
  domain: Str,
  from: Server,
  chosen: Map<Name, Bool>,
  takes_mail: Bool,
) -> List<Place> {
  claim every place in result { from.is_among(lookup.destination(records, place.name)) }

  text_aliases = mail_text.detours(records, domain).flat_map(detour => detour.aliases)
  found = host_names(records).filter(name => from.is_among(lookup.destination(records, name)))
  roles = found.map(name => {
    role = role_of(name, records, domain)
    is_tied = text_aliases.has(name) and not is_for_visitors(name, domain)
    if is_tied and role is :website | :hosting { Role.text_alias } else { role }
  })

  var decided = Map<Name, Bool>()
  for at, name in found {
    choice = moves(roles[at], chosen.get(name), text_aliases.has(name), takes_mail) else continue
    decided[name] = choice
  }

  List.filled_by(found.size, at => {
    Place { name: found[at], role: roles[at], moves: is_led_away(found[at], decided, records) }
  })
}

// What was decided for a name, or else for the first one along its trail that has a decision.
fn is_led_away(name: Name, decided: Map<Name, Bool>, records: [Record]) -> Bool {
  if decided.get(name) is some(choice) { return choice }
  for passed in lookup.trail(records, name) {
    if decided.get(lookup.answering_name(records, passed)) is some(choice) { return choice }
  }

  false
}

pub fn moving_names(all: [Place]) -> List<Name> {
  claim every name: Name {
    result.has(name) == (any place in all { place.name == name and place.moves })
  }

  all.filter(place => place.moves).map(place => place.name)
}

pub fn retired_names(all: [Place]) -> List<Name> {
  claim every name: Name {
    result.has(name) == (any place in all { place.name == name and place.is_retired })
  }

  all.filter(place => place.is_retired).map(place => place.name)
}
