// Domain names, and how the short ones that panels show are completed.

// A full name in lower case, with no final dot. The root, which means "no such service", is empty.
pub type Name = Text

const max_name_size = 253
const max_label_size = 63
const label_bytes = ascii_set_where(c => c is 'a'..='z' | '0'..='9' | '-' | '_')

fn is_label(label: Str) -> Bool {
  1 <= label.size <= max_label_size and label.bytes.all(byte => label_bytes.has(byte))
}

// A last label that's all digits is refused, so that a mistyped address isn't taken for a name.
fn is_valid(name: Str) -> Bool {
  labels = name.trim_prefix("*.").split('.').list()
  last = labels.last() else return false
  name.size <= max_name_size and labels.all(is_label) and not last.bytes.all(b => b.is_digit())
}

fn checked(name: Str) -> Name? {
  lower = name.lower_ascii()
  if is_valid(lower) { lower } else { none }
}

// Reads a host as a person would type it, which may be as the address of its website.
pub fn parse_host(typed: Str) -> Name? {
  lower = typed.trim().lower_ascii()
  (host, _) = lower.trim_prefix("https://").trim_prefix("http://").cut('/')
  name = try checked(host.trim_suffix("."))
  if name.has('.') and not name.has('*') { name } else { none }
}

// A website's address often starts with www, which is a name in the domain and not the domain.
pub fn parse_domain(typed: Str) -> Name? {
  host = try parse_host(typed)
  if host.strip_prefix("www.") is some(rest) and rest.has('.') { Text(rest) } else { host }
}

pub fn is_within(name: Str, domain: Str) -> Bool {
  claim result == (name == domain or name.bytes.ends_with(['.'] + domain.bytes))

  front = name.strip_suffix(domain) else return false
  front.is_empty() or front.ends_with(".")
}

pub fn first_label(name: Str) -> Str { name.cut('.').0 }

// Whether a name is in the domain, and its short form couldn't be taken for another name's.
pub spec fn has_short_form(name: [u8], domain: [u8]) -> Bool {
  if name == domain { return true }
  size = name.size - domain.size - 1
  size > 0 and name[size..] == "." + domain and name[..size] != "@" and name[size - 1] != '.'
}

pub fn can_shorten(name: Str, domain: Str) -> Bool {
  claim result == has_short_form(name, domain)

  front = name.strip_suffix(".{domain}") else return name == domain
  not front.is_empty() and front != "@" and not front.ends_with(".")
}

// Gives a name as a panel wants it: "@" for the domain itself, and "www" for a name under it.
pub fn shorten(name: Str, domain: Str) -> Str {
  if name == domain { "@" } else { name.trim_suffix(".{domain}") }
}

// What a short name is short for. After a zone file's $ORIGIN line, every name that lacks a final
// dot is short. A panel is looser, and leaves that dot off its full names too.
pub data Origin { name: Name, is_strict: Bool = false }

// Completes the name that a record belongs to.
pub fn Origin.complete_owner(self, written: Str) -> Name? {
  is_full = not @is_strict and is_within(written.lower_ascii(), @name)
  @complete(written, is_full)
}

// Completes a name that a record points at, which is often in someone else's domain.
pub fn Origin.complete_target(self, written: Str) -> Name? {
  if written == "." { return "" }
  @complete(written, not @is_strict and written.has('.'))
}

fn Origin.complete(self, written: Str, is_full: Bool) -> Name? {
  if written == "@" or written.is_empty() { return @name }
  if written.strip_suffix(".") is some(full) { return checked(full) }
  checked(if is_full or @name.is_empty() { written } else { "{written}.{@name}" })
}
