// Where mail servers look up text: an SPF record's other parts, DMARC and the keys that sign mail.
import ../dns/lookup
import ../dns/names { Name }
import ../dns/records { Record }
import ./harm

// Whether it's at or under _domainkey, where the keys that sign mail are.
pub fn is_key_name(name: Str) -> Bool { ".{name}".contains("._domainkey.") }

// Unlike `keeping.has_tag`, this allows no spaces before the tag or inside it.
pub fn is_spf(text: Str) -> Bool { text.lower_ascii().starts_with("v=spf1") }

// Each is in lower case, with no plus sign, length of a range or final dot.
pub fn spf_terms(text: Str) -> List<Text> {
  text.lower_ascii()
    .words()
    .list()
    .map(term => Text(term.trim_prefix("+").cut('/').0.trim_suffix(".")))
}

const qualifiers = ascii_set("-~?")

fn named_in(spf: Str) -> List<Name> {
  spf_terms(spf).filter_map(term => {
    bare = term.trim_start_chars(qualifiers)
    Text(bare.strip_prefix("include:") else try bare.strip_prefix("redirect="))
  })
}

// The name with a * stands for every key that has no record of its own.
pub fn lookups(records: [Record], domain: Name) -> List<Name> {
  var all: List<Name> = ["_dmarc.{domain}", "*._domainkey.{domain}"]
  for record in records {
    if names.first_label(record.name) == "_dmarc" or is_key_name(record.name) {
      all.push(record.name)
    }

    if record.value is :text(text) and is_spf(text) { all += named_in(text) }
  }

  var found = List<Name>()
  for name in all {
    if not found.has(name) { found.push(name) }
  }

  found
}

fn texts_for(name: Name, records: [Record]) -> List<Record> {
  lookup.answers(records, name).filter(record => record.value is :text(_))
}

// A lookup that only finds its text by way of aliases. `holder` is the name that has the text.
pub data Detour { start: Name, aliases: List<Name>, holder: Name }

pub fn detours(records: [Record], domain: Name) -> List<Detour> {
  lookups(records, domain).filter_map(start => {
    holder = (try texts_for(start, records).first()).name
    owners = lookup.trail(records, start).map(passed => lookup.answering_name(records, passed))
    aliases = owners[..owners.find(holder) else panic("the search went there")]
    if aliases.is_empty() { none } else { Detour { start, aliases, holder } }
  })
}

// The first stage in which a name's lookup misses some of the text that it found in the first.
pub fn first_loss(name: Name, stages: [List<Record>]) -> Int? {
  require not stages.is_empty()
  claim if result is none {
    every stage in stages { harm.keeps_text(name, stages[0], stage) }
  }

  texts = texts_for(name, stages[0])
  if texts.is_empty() { return none }
  stages.find_where(stage => not are_found(texts, name, stage))
}

fn are_found(texts: [Record], name: Name, records: [Record]) -> Bool {
  found = lookup.answers(records, name)
  texts.all(text => found.has(text))
}
