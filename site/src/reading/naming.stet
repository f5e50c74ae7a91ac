// A row with no name is the domain's own in a panel, and the row above's in a zone file. Either
// way, another of its cells can look like a name.
import ../dns/names { Name, Origin }
import ./cells { Cells, Trouble }
import ./columns { Header }
import ./entries { Entry }
import ./fitting
import ./guessed_values
import ./guessing { Guess }
import ./rows { Row }
import ./slipping
import ./words

// No value starts with one of these.
fn is_sure(name: Str) -> Bool { name == "@" or name.starts_with("_") or name.contains("._") }

// Whether what's taken for a row's name may be its TTL or its value.
pub fn is_doubtful(guess: Guess, found: Cells) -> Bool {
  if not guess.follows_space or is_sure(guess.name) { return false }
  may_be_ttl = words.is_ttl(guess.name) and guess.name != "default" and found.ttl.is_empty()
  may_be_value = words.is_known(found.value) or found.value.starts_with(";")
  may_be_ttl or (may_be_value and guess.is_kind_first)
}

// Or whether it may be the first word of text without quotes.
pub fn may_start_text(guess: Guess, line: Str) -> Bool {
  guess.follows_space
    and guess.is_kind_first
    and guess.kind == :txt
    and not is_sure(guess.name)
    and line.contains("{guess.name} {guess.rest}")
    and not ["\"", "(", "v="].any(start => guess.rest.starts_with(start))
}

// A table would have a tab or a gap after the type, as well as before it.
pub fn is_indented_by_hand(guess: Guess, line: Str) -> Bool {
  (line.starts_with("  ") or line.starts_with("\t")) and not has_divider(guess, line)
}

pub fn has_divider(guess: Guess, line: Str) -> Bool {
  guess.has_gaps or line.trim_start().trim_suffix(guess.rest).bytes.any(byte => byte is '\t' | ',')
}

// Whether a table's row could give another record, if an empty name has made its cells slip.
pub fn may_have_slipped(entry: Entry, domain: Name) -> Bool {
  (row, record) = (entry.row, entry.record)
  header = row.header else return false
  if not row.is_stacked and header.divider != :gaps { return false }
  if slipping.without_name(header, row.text) is some(found) {
    return record != (found.record(Origin { name: domain }, domain) catch _ { return true })
  }

  is_early(row) or (entry.is_guessed and entry.cells.name.is_empty())
}

// Whether a row that was copied a cell to a line lacks one before its type.
fn is_early(row: Row) -> Bool {
  row.is_stacked and row.header is some(header) and not header.has_kind(row.text)
}

// An empty first cell is taken for a checkbox's, but may be a name's, with a TTL or IN after it.
pub fn may_follow_empty_name(header: Header, line: Str, found: Cells, first_line: Str?) -> Bool {
  is_new = first_line is none or not starts_empty(header, first_line else "")
  is_number = words.parse_ttl(found.name) is not none
  header.divider.split(line).first_where(cell => not cell.is_empty()) == found.name
    and header.columns[0] is :name | :unused
    and starts_empty(header, line)
    and words.is_placeholder(found.ttl)
    and (fitting.is_round_ttl(found.name) or (is_new and (is_number or found.name == "in")))
}

fn starts_empty(header: Header, line: Str) -> Bool {
  guessing.is_inset(line) or header.divider.split(line).first() == ""
}

// What to add to an unread row's reason, if it would be a record with a name in front.
pub fn remedy(row: Row, trouble: Trouble) -> Text? {
  if trouble is :unclear_name | :no_name | :switched_off { return none }
  is_short = row.header is some(header)
    and (row.is_stacked or header.cells_of(row.text) is none)
    and slipping.without_name(header, row.text) is not none

  // Text could take in a name, whatever is wrong with its quotes.
  is_about_quotes = trouble is :bad_quotes | :curly_quotes | :one_or_several
  has_empty_cell = row.text.starts_with(",") or row.text.contains(",,")
  line = if has_empty_cell { rows.commas_to_tabs(row.text) } else { row.text }
  if is_short or is_early(row) or (not is_about_quotes and reads_with_name(line)) {
    "If its name is empty, type @ as its name."
  } else {
    none
  }
}

fn reads_with_name(line: Str) -> Bool {
  guess = guessing.guesses("@ {line.trim_start()}").first() else return false
  if guessing.guesses(line).any(other => is_sure(other.name)) { return false }
  (guessed_values.cells_of(guess) catch _ { return false }).is_well_formed()
}
