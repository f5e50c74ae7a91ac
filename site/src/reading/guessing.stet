// Works out the columns of a row that has no header, from where its type stands.
import ./words { Kind }

// One way to read the start of a row. `rest` is the value, perhaps with a TTL and buttons.
pub data Guess {
  kind: Kind,
  name: Text,
  ttl: Text = "",
  rest: Text,
  has_gaps: Bool = false,
  is_kind_first: Bool = false,
  is_indented: Bool = false,    // It has no name, so in a zone file it has that of the row above.
  may_have_name: Bool = false,  // It's indented, but the start of its text could be a name.
  follows_space: Bool = false,  // There's room for an empty name before this one.
}

// Whether a quote or a bracket starts the value. One that's further into text without quotes is
// only a character of it.
pub fn Guess.is_opened_by(self, mark: Ascii) -> Bool {
  @kind != :txt or words.is_ttl(@rest.cut(mark).0.trim().trim_suffix("(").trim())
}

const blanks = ascii_set(" \t")
const tab = ascii_set("\t")

fn take_word(text: Str) -> (Str, Str) {
  (word, rest) = text.trim_start().cut_in(blanks)
  (word, (rest else "").trim_start())
}

fn take_kind(text: Str) -> (Kind, Str)? {
  (word, rest) = take_word(text)
  (next, after_next) = take_word(rest)
  (try words.parse_kind(word), if next == "Record" { after_next } else { rest })
}

// Reads what follows the name in a zone file: perhaps a TTL and "IN", and then the type.
fn after_name(name: Str, text: Str) -> Guess? {
  var rest = text, ttl = ""
  for _ in 0..3 {
    if take_kind(rest) is some((kind, value)) { return Guess { kind, name, ttl, rest: value } }
    (word, next) = take_word(rest)
    if words.parse_ttl(word) is not none {
      ttl = word
    } else if word.lower_ascii() != "in" {
      return none
    }

    rest = next
  }

  none
}

fn name_first(line: Str) -> Guess? {
  (name, rest) = take_word(line)
  if name == "IN" { return none }
  Guess { ..try after_name(name, rest), follows_space: is_inset(line) }
}

// Where there are tabs on both sides of a name, it's all that's between them.
fn kind_first(line: Str) -> Guess? {
  (kind, after_kind) = try take_kind(line)
  is_cell = line.trim_suffix(after_kind).ends_with("\t") and after_kind.has('\t')
  (name, rest) = after_kind.cut_in(if is_cell { tab } else { blanks })
  value = (rest else "").trim_start()
  before = line.trim_suffix(after_kind)
  gap = before[before.trim_end().size..]
  next_gap = after_kind.size - name.size - value.size
  follows_space =
    is_inset(line) or gap.count("\t") > 1 or (not gap.has('\t') and gap.size > next_gap)
  Guess { kind, name: name.trim(), rest: value, is_kind_first: true, follows_space }
}

pub fn is_inset(line: Str) -> Bool { line != line.trim_start() }

// A panel may leave the name's cell empty, for the domain itself.
fn kind_and_no_name(line: Str) -> Guess? {
  (kind, rest) = try take_kind(line)
  is_empty = line.trim_start().trim_suffix(rest).ends_with("\t\t")
  if is_empty and starts_like(kind, rest) and kind is not :soa | :ptr {
    Guess { kind, name: "", rest, is_kind_first: true }
  } else {
    none
  }
}

// Text would accept a name too, so it needs quotes here if its type comes first.
fn indented(line: Str) -> Guess? {
  if not is_inset(line) and take_word(line).0 != "IN" { return none }
  guess = try after_name("", line)
  fits = if guess.kind == :txt {
    guess.rest.get(0) is some('"' | '(') or (take_kind(line) is none and not is_named(line))
  } else {
    starts_like(guess.kind, guess.rest)
  }

  if fits { Guess { ..guess, is_indented: true } } else { none }
}

// Only a name comes before a TTL that has another, and "in" is a name where types have capitals.
fn is_named(line: Str) -> Bool {
  guess = name_first(line) else return false
  if guess.name == "in" { has_capital_kind(line, guess) } else { not guess.ttl.is_empty() }
}

// What that leaves out, for when nothing else will do.
fn indented_text(line: Str) -> Guess? {
  (kind, rest) = try take_kind(line)
  if kind != :txt or not is_inset(line) or indented(line) is not none { return none }
  (word, more) = take_word(rest)
  may_have_name = not more.is_empty() and not word.has('=')
  Guess { kind, name: "", rest, is_indented: true, may_have_name }
}

// A value that's passed on as it was written would accept a name too, unless it needs a number.
fn starts_like(kind: Kind, value: Str) -> Bool {
  value.get(0) is some(first) and (first.is_digit() or words.leading_numbers(kind) == 0)
}

fn has_capital_kind(line: Str, guess: Guess) -> Bool {
  line.trim_suffix(guess.rest).words().list().last() == guess.kind.name.upper_ascii()
}

pub fn has_class(line: Str) -> Bool { line.cut(';').0.words().list().find("IN") is some(0..=2) }

// The likeliest comes first.
pub fn guesses(line: Str) -> List<Guess> {
  if is_title(line.cut(';').0) { return [] }
  ranked(line).filter_map(guess => guess).map(guess => {
    Guess { ..guess, has_gaps: line.trim().trim_suffix(guess.rest.trim()).contains("  ") }
  })
}

// "A mx …" and "mx A …" are told apart by their capitals, but only a name comes before a zone
// file's "IN".
fn ranked(line: Str) -> List<Guess?> {
  first = take_word(line).0
  named = name_first(line)
  if first == first.upper_ascii() and not has_class(line) {
    // The first word is likelier a type than a name.
    [indented(line), kind_and_no_name(line), kind_first(line), named, indented_text(line)]
  } else if named is some(guess) and has_capital_kind(line, guess) {
    // The type comes later, so the first word isn't one.
    [indented(line), named]
  } else {
    // The first word is likelier a name than a type.
    [indented(line), named, kind_and_no_name(line), kind_first(line), indented_text(line)]
  }
}

// "Your TXT records" would otherwise be a TXT record named "your".
fn is_title(line: Str) -> Bool {
  parts = line.words().list()
  is_prose = not line.has('\t') and not line.has('"') and not line.has('=') and not parts.has("IN")
  is_prose
    and parts.any(word => word.lower_ascii() == "records")
    and not line.bytes.any(b => b.is_digit())
}
