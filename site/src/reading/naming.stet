// The rule for a row with no name. It's the domain's own in a panel, and the row above's in a zone
// file. Either way, another of its cells can look like a name, and then the row is refused.
// guessing.stet and slipping.stet only find the ways that a row could be read, and this judges
// them.
import ../dns/names { Name, Origin }
import ./cells { Cells, Trouble }
import ./columns { Header }
import ./entries { Entry, Style }
import ./fitting
import ./guessed_values
import ./guessing { Guess }
import ./quotes
import ./rows { Row }
import ./slipping
import ./words

// What the row above says about an empty name. `name` is none if that row's own couldn't be read.
pub type Above { domain: Name, name: Text? = "@", style: Style = :unknown }

pub fn Above.new(domain: Name) -> Above { Above { domain } }

pub fn Above.start_paste(edit self) { @style = :unknown }

pub fn Above.start_zone_file(edit self) { @style = :zone_file }

pub fn Above.follow(edit self, entry: Entry) {
  @name = "{entry.record.name}."
  @style = entry.style
}

// A zone file's row gives its name to the indented rows below it, even if the rest can't be read.
pub fn Above.follow_unread(edit self, row: Str, origin: Origin) {
  match owner_of(row) {
    :above => {}
    :written(name) => @name = origin.complete_owner(name).map(full => "{full}.")
    :unknown => @name = none
  }
}

type Owner = above | written(Text) | unknown

// Whose a row is, even if its type or its TTL can't be read. A zone file's "IN" comes after a name.
fn owner_of(line: Str) -> Owner {
  if guessing.guesses(line).first() is some(guess) and not guess.is_kind_first {
    return if guess.is_indented { :above } else { :written(guess.name) }
  }

  parts = quotes.without_comment(line).words().list()
  match parts.find("IN") {
    some(0) => :above
    some(1) if guessing.is_inset(line) and parts[0][0].is_digit() => :above
    some(1 | 2) => :written(parts[0])
    else => :unknown
  }
}

// Below the domain's own name, an empty one means the same in a panel and in a zone file.
fn Above.is_top(self) -> Bool { @name == "@" or @name == "{@domain}." }

// What follows is for a row whose columns are guessed.

fn takes_name(guess: Guess, is_panel_row: Bool) -> Bool { guess.is_indented and not is_panel_row }

// The name that a row gets from the one above, if it gets one.
pub fn Above.name_for(self, guess: Guess, is_panel_row: Bool) -> Text? {
  if takes_name(guess, is_panel_row) { @name } else { none }
}

pub fn Above.style_of(self, row: Str, guess: Guess, is_panel_row: Bool) -> Style {
  if not is_panel_row and (@style == :zone_file or guessing.has_class(row)) { return :zone_file }

  is_inset = guessing.is_inset(row) or row.starts_with(",")
  if is_inset and guess.is_kind_first and not guess.name.is_empty() {
    :inset_panel
  } else {
    :unknown
  }
}

pub fn Above.check_guess(self, entry: Entry, guess: Guess, is_panel_row: Bool) fails Trouble {
  if is_doubtful(guess, entry.cells)
      or (entry.style != :zone_file and @may_be_misnamed(entry.row, guess, is_panel_row)) {
    fail Trouble.unclear_name
  }

  if takes_name(guess, is_panel_row) and @name is none { fail Trouble.no_name }
}

// Whether a guess's trouble refuses its row, so that no later guess can make a name of another
// cell.
pub fn ends_guessing(trouble: Trouble, guess: Guess) -> Bool {
  trouble == :no_name or (trouble == :unclear_name and guess.is_indented)
}

// Whether a row that isn't plainly a zone file's could have another name than the guess gives it.
fn Above.may_be_misnamed(self, row: Row, guess: Guess, is_panel_row: Bool) -> Bool {
  is_inset = @style == :inset_panel
  if not guess.is_indented { return not is_inset and may_start_text(guess, row.text) }

  if guess.may_have_name and (is_inset or not has_divider(guess, row.text)) { return true }
  is_by_hand = row.header is none and is_indented_by_hand(guess, row.text)
  takes_name(guess, is_panel_row) and not @is_top() and not is_by_hand
}

// No value starts with one of these.
fn is_sure(name: Str) -> Bool { name == "@" or name.starts_with("_") or name.contains("._") }

// Whether what's taken for a row's name may be its TTL or its value.
fn is_doubtful(guess: Guess, found: Cells) -> Bool {
  if not guess.follows_space or is_sure(guess.name) { return false }
  may_be_ttl = words.is_ttl(guess.name) and guess.name != "default" and found.ttl.is_empty()
  may_be_value = words.is_known(found.value) or found.value.starts_with(";")
  may_be_ttl or (may_be_value and guess.is_kind_first)
}

// Whether what's taken for a row's name may be the first word of text without quotes.
fn may_start_text(guess: Guess, line: Str) -> Bool {
  guess.follows_space
    and guess.is_kind_first
    and guess.kind == :txt
    and not is_sure(guess.name)
    and line.contains("{guess.name} {guess.rest}")
    and not ["\"", "(", "v="].any(start => guess.rest.starts_with(start))
}

// A table would have a tab or a gap after the type, as well as before it.
fn is_indented_by_hand(guess: Guess, line: Str) -> Bool {
  (line.starts_with("  ") or line.starts_with("\t")) and not has_divider(guess, line)
}

fn has_divider(guess: Guess, line: Str) -> Bool {
  guess.has_gaps or line.trim_start().trim_suffix(guess.rest).bytes.any(byte => byte is '\t' | ',')
}

// What follows is for a row below a header.

// This is for any such row, even one that doesn't fit.
pub fn check_slip(entry: Entry, domain: Name) fails Trouble {
  if may_have_slipped(entry, domain) { fail Trouble.unclear_name }
}

// Whether a table's row could give another record, if an empty name has made its cells slip.
fn may_have_slipped(entry: Entry, domain: Name) -> Bool {
  (row, record) = (entry.row, entry.record)
  header = row.header else return false
  if not row.is_stacked and header.divider != :gaps { return false }
  if slipping.without_name(header, row.text) is some(found) {
    return record != (found.record(Origin { name: domain }, domain) catch _ { return true })
  }

  is_early(row) or (entry.is_guessed and entry.cells.name.is_empty())
}

// Whether a row that was copied a cell to a line lacks one before its type.
fn is_early(row: Row) -> Bool {
  row.is_stacked and row.header is some(header) and not header.has_kind_in_column(row.text)
}

// This is for one that fits. `first_line` is the table's first row, unless this is that row.
pub fn Above.check_fit(self, header: Header, line: Str, found: Cells, first_line: Str?)
    fails Trouble {
  may_be_indented = found.name.is_empty() and @style == :zone_file and not @is_top()
  if may_be_indented or may_follow_empty_name(header, line, found, first_line) {
    fail Trouble.unclear_name
  }
}

// An empty first cell is taken for a checkbox's, but may be a name's, with a TTL or IN after it.
fn may_follow_empty_name(header: Header, line: Str, found: Cells, first_line: Str?) -> Bool {
  is_new = first_line is none or not starts_empty(header, first_line else "")
  could_be_ttl = words.parse_ttl(found.name) is not none
  header.divider.split(line).first_where(cell => not cell.is_empty()) == found.name
    and header.columns[0] is :name | :unused
    and starts_empty(header, line)
    and words.is_placeholder(found.ttl)
    and (fitting.is_round_ttl(found.name) or (is_new and (could_be_ttl or found.name == "in")))
}

fn starts_empty(header: Header, line: Str) -> Bool {
  guessing.is_inset(line) or header.divider.split(line).first() == ""
}

// What follows is for a row that's unread for any other reason.

// What to add to an unread row's reason, if it would be a record with a name in front.
pub fn remedy(row: Row, trouble: Trouble) -> Text? {
  if trouble is :unclear_name | :no_name | :switched_off { return none }
  is_short = row.header is some(header)
    and (row.is_stacked or header.cells_of(row.text) is none)
    and slipping.without_name(header, row.text) is not none

  // Text could take in a name, whatever is wrong with its quotes.
  is_about_quotes = trouble is :bad_quotes | :curly_quotes | :one_or_several
  has_empty_cell = row.text.starts_with(",") or row.text.contains(",,")
  line = if has_empty_cell { rows.commas_to_tabs(row.text) } else { row.text }
  if is_short or is_early(row) or (not is_about_quotes and reads_with_name(line)) {
    "If its name is empty, type @ as its name."
  } else {
    none
  }
}

fn reads_with_name(line: Str) -> Bool {
  guess = guessing.guesses("@ {line.trim_start()}").first() else return false
  if guessing.guesses(line).any(other => is_sure(other.name)) { return false }
  (guessed_values.cells_of(guess) catch _ { return false }).is_well_formed()
}
