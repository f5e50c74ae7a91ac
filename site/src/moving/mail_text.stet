// Where mail servers look up text: an SPF record's other parts, DMARC and the keys that sign mail.
import ../dns/names { Name }
import ../dns/records { Record }

pub fn is_spf(text: Str) -> Bool { text.lower_ascii().starts_with("v=spf1") }

pub fn spf_terms(text: Str) -> List<Text> {
  text.lower_ascii().words().list().map(term => Text(term.trim_prefix("+").cut('/').0))
}

const qualifiers = ascii_set("-~?")

fn named_in(spf: Str) -> List<Name> {
  spf_terms(spf).filter_map(term => {
    bare = term.trim_start_chars(qualifiers).trim_suffix(".")
    Text(bare.strip_prefix("include:") else try bare.strip_prefix("redirect="))
  })
}

// The name with a * stands for every key that has no record of its own.
pub fn lookups(records: [Record], domain: Name) -> List<Name> {
  var all: List<Name> = ["_dmarc.{domain}", "*._domainkey.{domain}"]
  for record in records {
    if names.first_label(record.name) == "_dmarc" or ".{record.name}".contains("._domainkey.") {
      all.push(record.name)
    }

    if record.value is :text(text) and is_spf(text) { all += named_in(text) }
  }

  var found = List<Name>()
  for name in all {
    if not found.has(name) { found.push(name) }
  }

  found
}
