// Parts the value of a row that has no header from the TTL, the comment or the buttons beside it.
import ./cells { Cells, Trouble }
import ./guessing { Guess }
import ./quotes
import ./words { Kind }

pub fn cells_of(guess: Guess) -> Cells fails Trouble {
  var found = Cells { kind: guess.kind, name: guess.name, value: "", ttl: guess.ttl }
  if guess.kind != :txt {
    take_words(edit found, guess.rest)
    if guess.ttl.is_empty() and may_be_swapped(found) { fail Trouble.unclear_numbers }
  } else if quoted_part(guess.rest) is some((front, quoted, back)) {
    found.value = quoted
    if not front.is_empty() { found.ttl = front }
    take_trailing(edit found, back)
  } else {
    take_bare_text(edit found, guess)
  }

  found
}

// Whether a TTL, a placeholder or a button was found beside the value.
pub fn has_more_than(guess: Guess, value: Str) -> Bool {
  is_bare_text = guess.kind == :txt and quoted_part(guess.rest) is none
  rest = if is_bare_text { guess.rest[..] } else { quotes.without_comment(guess.rest) }
  words_of(rest).size > words_of(value).size
}

fn is_label(word: Str) -> Bool { word.ends_with(":") and not word.ends_with("::") }

// Keeps "1 Hour" together, as one word, and drops labels such as "Priority:" unless they're wanted.
fn words_of(text: Str, keeps_labels: Bool = false) -> List<Text> {
  var found = List<Text>()
  for word in quotes.words(text.replace("DNS only", "")) {
    bare = word.trim_prefix("(").trim_suffix(")")
    if bare.is_empty() or (is_label(bare) and not keeps_labels) { continue }
    if found.last() is some(last) and bare.size > 2 and words.is_ttl("{last} {bare}") {
      found[found.size - 1] += " {bare}"
    } else {
      found.push(bare)
    }
  }

  found
}

// An SRV record's numbers are told apart by their labels, so each stays with its own, and is only
// taken for the TTL if its label says so.
fn labeled_words(edit found: Cells, text: Str) -> List<Text> {
  var parts = List<Text>()
  for word in words_of(text, keeps_labels: true) {
    label = parts.last() else ""
    if not is_label(label) {
      parts.push(word)
    } else if label.lower_ascii() == "ttl:" and found.ttl.is_empty() {
      _ = parts.pop()
      found.ttl = word
    } else {
      parts[parts.size - 1] += " {word}"
    }
  }

  parts
}

// A word is only taken for a TTL while the value has enough words without it.
fn take_words(edit found: Cells, rest: Str) {
  text = quotes.without_comment(rest)
  var parts = if found.kind == :srv { labeled_words(edit found, text) } else { words_of(text) }
  while parts.size > words.word_count(found.kind) and not is_whole_digest(parts, found.kind) {
    last = parts[parts.size - 1]
    if is_filler(last) {
      _ = parts.pop()
    } else if is_filler(parts[0]) {
      _ = parts.remove(0)
    } else if found.ttl.is_empty() and ends_with_ttl(parts, found.kind) {
      found.ttl = parts.remove(parts.size - 1)
    } else if found.ttl.is_empty() and starts_with_ttl(parts, found.kind) {
      found.ttl = parts.remove(0)
    } else {
      break
    }
  }

  found.value = parts.join(" ")
}

// An SOA's value ends with a number of its own, and so may a digest, so a TTL before them wins.
fn ends_with_ttl(parts: [Text], kind: Kind) -> Bool {
  is_before = words.is_ttl(parts[0]) and (kind == :soa or is_whole_digest(parts[1..], kind))
  words.is_ttl(parts[parts.size - 1]) and not is_before
}

// The 1 in "HTTPS 1 . alpn=h2" is the value's own, since no number follows it.
fn starts_with_ttl(parts: [Text], kind: Kind) -> Bool {
  words.is_ttl(parts[0]) and words.starts_value(parts[1..], kind)
}

// A digest may be in several words, which may be all digits, but it only comes in a few sizes.
fn is_whole_digest(parts: [Text], kind: Kind) -> Bool {
  kind is :tlsa | :sshfp | :ds
    and words.starts_value(parts, kind)
    and parts[words.leading_numbers(kind)..].sum(part => part.size) is 40 | 64 | 96 | 128
}

// Panels put a TTL on either side of a priority, and the TTL is nearly always the larger.
fn may_be_swapped(found: Cells) -> Bool {
  ttl = found.ttl.to_int() else return false
  found.kind == :mx
    and found.value.words().list().any(word => word.to_int() is some(priority) and priority > ttl)
}

fn is_filler(cell: Str) -> Bool { words.is_placeholder(cell) or words.is_clutter(cell) }

// Gives what's before, between and after the outermost quotes, if only a TTL is before them.
fn quoted_part(rest: Str) -> (Str, Str, Str)? {
  text = quotes.without_comment(rest)

  // A comment can't run on to another line.
  if rest[text.size..].has('\n') { return none }
  (start, last) = (try text.bytes.find('"'), try text.bytes.find_last('"'))
  front = text[..start].trim().trim_suffix("(").trim()
  if not words.is_ttl(front) { return none }
  (front, text[start..last + 1], text[last + 1..])
}

fn take_trailing(edit found: Cells, back: Str) fails Trouble {
  for word in words_of(back) {
    if is_filler(word) { continue }
    if not found.ttl.is_empty() or not words.is_ttl(word) { fail Trouble.bad_quotes }
    found.ttl = word
  }
}

// Text without quotes can hold anything, so it's only divided where the row's own columns are.
fn take_bare_text(edit found: Cells, guess: Guess) fails Trouble {
  divider = if guess.has_gaps and not guess.rest.has('\t') { "  " } else { "\t" }
  var text = guess.rest.trim()
  while text.cut_last_text(divider) is (front, some(last)) and take_aside(edit found, last) {
    text = front.trim()
  }

  while text.cut_text(divider) is (first, some(back)) and take_aside(edit found, first) {
    text = back.trim()
  }

  parts = words_of(text)
  may_hide_ttl =
    parts.size > 0 and [parts[0], parts[parts.size - 1]].any(word => words.is_ttl(word))
  if text.has('\t') or (found.ttl.is_empty() and may_hide_ttl) { fail Trouble.unclear_end }

  // Text on several lines has a rule of its own.
  if not text.has('\n') and may_hide_more(text, guess, found.ttl) { fail Trouble.unclear_end }
  found.value = text
}

// Whether text may have a zone file's comment or brackets in it, or a cell that no tab sets apart.
fn may_hide_more(text: Str, guess: Guess, ttl: Str) -> Bool {
  has_zone_marks = text.contains(" ;") or (text.starts_with("(") and text.ends_with(")"))
  if has_zone_marks and not guess.is_kind_first { return true }
  if guess.rest.has('\t') { return false }

  parts = words_of(text)
  (guess.has_gaps and text.contains("  "))
    or text.contains("DNS only")
    or (ttl.is_empty() and parts.any(word => words.is_ttl(word)))
    or (parts.size > 1 and [parts[0], parts[parts.size - 1]].any(word => words.is_known(word)))
}

// Returns false if the cell may be part of the text.
fn take_aside(edit found: Cells, cell: Str) -> Bool {
  if found.ttl.is_empty() and not cell.is_blank() and words.is_ttl(cell.trim()) {
    found.ttl = cell.trim()
    return true
  }

  is_filler(cell.trim())
}
