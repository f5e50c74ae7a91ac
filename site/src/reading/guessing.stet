// Works out the columns of a row that has no header, from where its type stands.
import ./words { Kind }

// One way to read the start of a row. `rest` is the value, perhaps with a TTL and buttons.
pub data Guess {
  kind: Kind,
  name: Text,
  ttl: Text = "",
  rest: Text,
  has_gaps: Bool = false,
  is_kind_first: Bool = false,
}

const blanks = ascii_set(" \t")

fn take_word(text: Str) -> (Str, Str) {
  (word, rest) = text.trim_start().cut_in(blanks)
  (word, (rest else "").trim_start())
}

fn take_kind(text: Str) -> (Kind, Str)? {
  (word, rest) = take_word(text)
  (next, after_next) = take_word(rest)
  (try words.parse_kind(word), if next == "Record" { after_next } else { rest })
}

// Reads what follows the name in a zone file: perhaps a TTL and "IN", and then the type.
fn after_name(name: Str, text: Str) -> Guess? {
  var rest = text, ttl = ""
  for _ in 0..3 {
    if take_kind(rest) is some((kind, value)) { return Guess { kind, name, ttl, rest: value } }
    (word, next) = take_word(rest)
    if words.parse_ttl(word) is not none {
      ttl = word
    } else if word.lower_ascii() != "in" {
      return none
    }

    rest = next
  }

  none
}

fn name_first(line: Str) -> Guess? {
  (name, rest) = take_word(line)
  if name == "IN" { none } else { after_name(name, rest) }
}

fn kind_first(line: Str) -> Guess? {
  (kind, after_kind) = try take_kind(line)
  (name, rest) = take_word(after_kind)
  Guess { kind, name, rest, is_kind_first: true }
}

// In a zone file, an indented row has the name of the row above. Text and free-form values would
// accept anything, so they have to look as they do in a zone file.
fn nameless(line: Str, name_above: Str) -> Guess? {
  if line == line.trim_start() and take_word(line).0 != "IN" { return none }
  guess = try after_name(name_above, line)
  first = try guess.rest.get(0)
  fits = match guess.kind {
    :txt => first is '"' | '('
    :caa | :https | :tlsa | :sshfp | :ds => first.is_digit()
    else => true
  }

  if fits { guess } else { none }
}

// The likeliest comes first. "A mx …" and "mx A …" are told apart by their capitals,
// but only a name comes before a zone file's "IN".
pub fn guesses(line: Str, name_above: Str) -> List<Guess> {
  if is_title(line) { return [] }
  first = take_word(line).0
  has_class = line.words().list().find("IN") is some(1 | 2)
  found = if first == first.upper_ascii() and not has_class {
    [nameless(line, name_above), kind_first(line), name_first(line)]
  } else {
    [nameless(line, name_above), name_first(line), kind_first(line)]
  }

  found.filter_map(guess => guess).map(guess => {
    Guess { ..guess, has_gaps: line.trim().trim_suffix(guess.rest.trim()).contains("  ") }
  })
}

// "Your TXT records" would otherwise be a TXT record named "your".
fn is_title(line: Str) -> Bool {
  parts = line.words().list()
  is_prose = not line.has('\t') and not line.has('"') and not line.has('=') and not parts.has("IN")
  is_prose
    and parts.any(word => word.lower_ascii() == "records")
    and not line.bytes.any(b => b.is_digit())
}
