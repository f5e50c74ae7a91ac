// Which of the new host's text records may stay when its panel is made to match the old one.
import ../dns/lookup
import ../dns/names { Name }
import ../dns/records { Record }
import ../dns/resolving
import ./mail_text { is_key_name }
import ./matching

pub type Refusal = spf | dmarc | second_key | beside_alias | hides_wildcard(from: Name)

pub fn Refusal.reason(self) -> Text {
  match self {
    :spf => "It's an SPF record, and would change who may send the domain's mail."
    :dmarc => "It's a DMARC record, and would change how the domain's mail is judged."
    :second_key => "It would be a second record at a _domainkey name, so signed mail could fail."
    :beside_alias => "It would share its name with a CNAME, which has to have that to itself."
    :hides_wildcard(name) => "It would hide the wildcard from {name}."
  }
}

// Whether text starts with this tag, whatever its letter case and its spaces. That's looser than
// `mail_text.is_spf`, so text that only looks like SPF can't be kept either.
fn has_tag(record: Record, tag: Str) -> Bool {
  record.value is :text(text) and text.lower_ascii().replace(" ", "").starts_with(tag)
}

spec fn is_under_wildcard(name: [u8], records: [Record]) -> Bool {
  not resolving.exists(records, name)
    and any record in records { record.name == resolving.owner(records, name) }
}

fn has_wildcard(name: Str, records: [Record]) -> Bool {
  claim result == is_under_wildcard(name, records)

  owner = lookup.answering_name(records, name)
  not lookup.exists(records, name) and records.any(record => record.name == owner)
}

// A record makes its name exist, and each name above it, so that a wildcard no longer answers for
// those or for any under them. That's harmless at a name with an underscore, unless a record points
// there, as an MX record may.
fn hidden_by(name: Name, current: [Record], domain: Name) -> Name? {
  claim if result is none { hides_nothing(name, current, domain) }

  for at in reverse 0..name.size {
    if at > 0 and name[at - 1] != '.' { continue }
    above = name[at..]
    if not has_wildcard(above, current) { continue }
    if not names.shorten(above, domain).has('_') { return above }
    for record in current {
      if record.value.target() is some(target) and names.is_within(target, above) { return target }
    }
  }

  none
}

// Neither this name nor one above it is taken from a wildcard, unless it has an underscore.
spec fn hides_nothing(name: Name, current: [Record], domain: Name) -> Bool {
  every at in 0..name.size {
    if (at == 0 or name[at - 1] == '.') and is_under_wildcard(name[at..], current) {
      names.shorten(name[at..], domain).has('_')
    }
  }
}

// `current` has the old panel's records, and `kept` has the others that are being kept.
fn refusal_of(record: Record, current: [Record], kept: [Record], domain: Name) -> Refusal? {
  if has_tag(record, "v=spf1") { return :spf }
  if has_tag(record, "v=dmarc1") { return :dmarc }
  has_neighbor = current.any(r => r.name == record.name) or kept.any(r => r.name == record.name)
  if has_neighbor and is_key_name(record.name) { return :second_key }
  if current.any(r => r.name == record.name and r.value is :alias(_)) { return :beside_alias }
  :hides_wildcard(try hidden_by(record.name, current, domain))
}

// It's all text that only the new panel has, and none of it breaks a rule for keeping.
pub spec fn may_be_kept(kept: [Record], new: [Record], current: [Record], domain: Name) -> Bool {
  every record in kept {
    record.value is :text(_)
      and new.has(record)
      and not has_tag(record, "v=spf1")
      and not has_tag(record, "v=dmarc1")
      and hides_nothing(record.name, current, domain)
      and (every other in current {
        if other.name == record.name {
          other.value != record.value
            and other.value is not :alias(_)
            and not is_key_name(other.name)
        }
      })
      and every other in kept {
        if other.name == record.name and is_key_name(other.name) { other == record }
      }
  }
}

fn candidates(new: [Record], current: [Record]) -> List<Record> {
  new.filter(record => record.value is :text(_) and not matching.has_like(current, record))
}

// The ticked records that can be kept. Of two that can't both be, it's the first that was ticked.
pub fn choose(ticked: [Record], new: [Record], current: [Record], domain: Name) -> List<Record> {
  claim may_be_kept(result, new, current, domain)
  claim every record in result { ticked.any(tick => tick.is_twin_of(record)) }

  offered = candidates(new, current)
  var kept = List<Record>()
  for tick in ticked {
    record = offered.first_where(found => found.is_twin_of(tick)) else continue
    if not kept.has(record) and refusal_of(record, current, kept, domain) is none {
      kept.push(record)
    }
  }

  kept
}

// A text record that only the new panel has.
pub data Offer { record: Record, is_kept: Bool, refusal: Refusal? }

pub fn offers(kept: [Record], new: [Record], current: [Record], domain: Name) -> List<Offer> {
  candidates(new, current).map(record => {
    is_kept = kept.has(record)
    refusal = if is_kept { none } else { refusal_of(record, current, kept, domain) }
    Offer { record, is_kept, refusal }
  })
}
