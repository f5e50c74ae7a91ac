// Reads everything that was pasted. Each line ends up in a record, in an unread row or skipped for
// a reason, so that none can go missing unnoticed.
import ../dns/names { Name, Origin }
import ../dns/records { Record, Ttl }
import ../moving/timing { assumed_ttl }
import ./cells { Cells, Trouble }
import ./columns { Header }
import ./csv_rows
import ./fitting
import ./gathering
import ./guessed_values
import ./guessing { Guess }
import ./joining
import ./naming
import ./notes
import ./quotes
import ./rows { Row }
import ./skipping { Skipped }
import ./strays
import ./words

// What a row shows about the rows around it. A panel's is inset if it starts with a space or an
// empty cell, and then has its type and its name.
pub type Style = zone_file | inset_panel | unknown

// A record and where it came from. `is_guessed` means that no header gave its columns.
pub data Entry {
  record: Record,
  row: Row,
  cells: Cells,
  is_guessed: Bool,
  other_target: Name?,  // What a target with a dot, but no final one, may have meant instead.
  style: Style = :unknown,
  is_repeat: Bool = false,
}

pub data Unread { row: Row, trouble: Trouble, remedy: Text? = none }

pub fn Unread.reason(self) -> Text {
  if @remedy is some(remedy) { "{@trouble.reason} {remedy}" } else { @trouble.reason }
}

// An unread row is shown on one line, and is left out by that text.
fn unread_row(row: Row, trouble: Trouble, remedy: Text? = none) -> Unread {
  Unread { row: Row { ..row, text: row.text.replace("\n", " ") }, trouble, remedy }
}

// How to write each meaning of the target, if the other one is among these names.
fn Entry.remedy_for_target(self, owners: [Name]) -> Text? {
  (taken, other) = (try @record.value.target(), try @other_target)
  if not owners.has(other) { return none }
  "Write “{taken}.” for the first, or “{other}.” for the second, with the final dot."
}

pub data Reading {
  entries: List<Entry> = [],
  unread: List<Unread> = [],
  skipped: List<Skipped> = [],
  has_dig_row: Bool = false,  // Any row counts, even a repeat or an unread one.
}

// Text whose cell had line breaks in it could only be one value.
pub spec fn Entry.is_fairly_joined(self) -> Bool {
  if @record.value is :text(_) and @cells.value.has('\n') { joining.is_one_value(@cells.value) }
}

pub fn Reading.is_empty(self) -> Bool { @entries.is_empty() and @unread.is_empty() }

// A record that's in two panels is listed once.
pub fn Reading.records(self) -> List<Record> {
  claim every record: Record {
    result.has(record) == (any entry in @entries { not entry.is_repeat and entry.record == record })
  }

  @entries.filter(entry => not entry.is_repeat).map(entry => entry.record)
}

// In how many records' rows, unread rows and skipped lines a line of the paste is.
pub spec fn Reading.places_of(self, line: Int) -> Int {
  @entries.count(entry => entry.row.holds(line))
    + @unread.count(unread => unread.row.holds(line))
    + @skipped.count(skipped => skipped.holds(line))
}

// Every pasted line is in just one place. What's skipped is what it's said to be, what's read is
// among the records, and a table that was copied a cell to a line has lost nothing to its columns.
pub spec fn Reading.accounts_for(self, paste: Str) -> Bool {
  (every line in 1..=paste.lines().size { @places_of(line) == 1 })
    and (every skipped in @skipped { skipping.is_fair(skipped, paste.lines()) })
    and every entry in @entries {
      is_listed(entry.record, @entries)
        and if entry.row.is_stacked { strays.is_all_read(entry.row.text, entry.cells) }
    }
}

// The wait is worked out from the listed TTL, so that can't be shorter than any that was pasted.
spec fn is_listed(record: Record, entries: [Entry]) -> Bool {
  any entry in entries {
    not entry.is_repeat
      and entry.record.name == record.name
      and entry.record.value == record.value
      and (entry.record.ttl else 14_400) >= (record.ttl else 14_400)
  }
}

// What the rows above have settled.
type Context {
  domain: Name,
  origin: Origin,
  default_ttl: Ttl? = none,
  name_above: Text? = "@",
  style_above: Style = :unknown,
  header: Header? = none,
  first_line: Text? = none,  // The first row that was read by that header.
}

// A new header, or the end of one, starts another paste.
fn Context.enter(edit self, row: Row) {
  if row.header == @header { return }
  @header = row.header
  @first_line = none
  @style_above = :unknown
}

fn Context.follow(edit self, entry: Entry) {
  @name_above = "{entry.record.name}."
  @style_above = entry.style
  if not entry.is_guessed and @first_line is none { @first_line = entry.row.text }
}

// Below the domain's own name, an empty one means the same in a panel and in a zone file.
fn Context.is_below_top(self) -> Bool { @name_above == "@" or @name_above == "{@domain}." }

// Returns false if the row isn't a zone file's $ORIGIN or $TTL.
fn Context.obey(edit self, row: Str) -> Bool {
  [directive, argument] = row.cut(';').0.words().list()[..] else return false
  match directive {
    "$ORIGIN" => {
      name = @origin.complete_target(argument) else return false
      @origin = Origin { name, is_strict: true }
    }
    "$TTL" => @default_ttl = words.parse_ttl(argument) else return false
    else => return false
  }

  @style_above = :zone_file
  true
}

// dig gives a full name with its final dot, a TTL and then IN, and never an $ORIGIN.
fn Context.is_dig_row(self, row: Str) -> Bool {
  [name, ttl, class, ..] = row.words().list()[..] else return false
  not @origin.is_strict
    and name.ends_with(".")
    and words.parse_ttl(ttl) is not none
    and class.lower_ascii() == "in"
}

// A zone file's row gives its name to the indented rows below it, even if the rest can't be read.
fn Context.keep_name(edit self, row: Str) {
  match guessing.owner_of(row) {
    :above => {}
    :written(name) => @name_above = @origin.complete_owner(name).map(full => "{full}.")
    :unknown => @name_above = none
  }
}

fn Context.entry_of(self, row: Row) -> Entry fails Trouble {
  claim if succeeds { result.row == row and result.is_fairly_joined() }
  claim if succeeds and row.is_stacked { strays.is_all_read(row.text, result.cells) }

  if row.header is some(header) and header.is_switched_off(row.text, row.is_stacked) {
    fail Trouble.switched_off
  }

  entry = @likeliest_entry(row)
  if row.header is some(header) { notes.check(header, row.text, entry.cells) }
  if naming.may_have_slipped(entry, @domain) { fail Trouble.unclear_name }
  if row.is_stacked and not strays.is_all_read(row.text, entry.cells) { fail Trouble.stray_line }
  if not entry.is_guessed and row.header is some(header) {
    @check_fit(header, row.text, entry.cells)
  }

  entry
}

fn Context.check_fit(self, header: Header, line: Str, found: Cells) fails Trouble {
  if fitting.is_stranger(header, line, found, @first_line) { fail Trouble.other_columns }
  may_be_indented = found.name.is_empty() and @style_above == :zone_file and not @is_below_top()
  if may_be_indented or naming.may_follow_empty_name(header, line, found, @first_line) {
    fail Trouble.unclear_name
  }
}

fn Context.likeliest_entry(self, row: Row) -> Entry fails Trouble {
  if row.header is some(header) and header.cells_of(row.text) is some(found) {
    if header.may_divide_text(row.text, found) { fail Trouble.unclear_end }
    cells = csv_rows.with_spaces(found, row.text)

    // A header means a panel, whatever zone file was pasted above it.
    origin = Origin { name: @domain }
    record = cells.record(origin, @domain)
    return Entry {
      record,
      row,
      cells,
      is_guessed: false,
      other_target: cells.other_target(record, origin),
    }
  }

  // A CSV row that was whole on its first line has no cell for the piece on the next.
  if row.text.cut('\n') is (first, some(_)) and csv_rows.is_text(first) {
    fail Trouble.one_or_several
  }

  // The "mx" in `@,TXT,v=spf1 mx -all` isn't its type.
  var guesses = guessing.guesses(row.text)
  is_csv = guesses.is_empty() or (guesses[0].name.has(',') and csv_rows.is_text(row.text))
  guesses = if is_csv {
    guessing.guesses(rows.commas_to_tabs(row.text))
  } else {
    guesses.map(guess => with_brackets_joined(guess))
  }

  var first_trouble: Trouble? = none
  for guess in guesses {
    return @guessed_entry(row, guess, is_csv) catch trouble {
      if trouble == :no_name or (trouble == :unclear_name and guess.is_indented) { fail trouble }
      first_trouble = if trouble == :unclear_name { trouble } else { first_trouble else trouble }
      continue
    }
  }

  fail first_trouble else Trouble.not_a_record
}

// A zone file's brackets say that their lines are one value. A panel's don't.
fn with_brackets_joined(guess: Guess) -> Guess {
  if guess.is_kind_first { return guess }
  Guess { ..guess, rest: quotes.join_bracketed(guess.rest) }
}

fn Context.guessed_entry(self, row: Row, guess: Guess, is_csv: Bool) -> Entry fails Trouble {
  var cells = guessed_values.cells_of(guess)

  // A zone file's rows have no commas between their cells, never start with a type and then a name,
  // and have only a value after the type. A header above means that the zone file has ended.
  is_panel_row = is_csv or guess.is_kind_first or guessed_values.has_more_than(guess, cells.value)
  is_in_zone = not is_panel_row and row.header is none
  style = @style_of(row, guess, is_panel_row)
  takes_name = guess.is_indented and not is_panel_row
  if takes_name and @name_above is some(name) { cells.name = name }
  if is_csv { cells = csv_rows.with_spaces(cells, row.text) }

  origin = if is_in_zone { @origin } else { Origin { name: @domain } }
  var record = cells.record(origin, @domain)
  if naming.is_doubtful(guess, cells)
      or (style != :zone_file and @may_be_misnamed(row, guess, takes_name)) {
    fail Trouble.unclear_name
  }

  if takes_name and @name_above is none { fail Trouble.no_name }
  if is_in_zone and record.ttl is none { record.ttl = @default_ttl }
  other_target = cells.other_target(record, origin)
  Entry { record, row, cells, is_guessed: true, other_target, style }
}

fn Context.style_of(self, row: Row, guess: Guess, is_panel_row: Bool) -> Style {
  if not is_panel_row and (@style_above == :zone_file or guessing.has_class(row.text)) {
    return :zone_file
  }

  is_inset = guessing.is_inset(row.text) or row.text.starts_with(",")
  if is_inset and guess.is_kind_first and not guess.name.is_empty() {
    :inset_panel
  } else {
    :unknown
  }
}

// Whether a row that isn't plainly a zone file's could have another name than the guess gives it.
fn Context.may_be_misnamed(self, row: Row, guess: Guess, takes_name: Bool) -> Bool {
  is_inset = @style_above == :inset_panel
  if not guess.is_indented {
    return not is_inset and naming.may_start_text(guess, row.text)
  }

  if guess.may_have_name and (is_inset or not naming.has_divider(guess, row.text)) { return true }
  is_by_hand = row.header is none and naming.is_indented_by_hand(guess, row.text)
  takes_name and not @is_below_top() and not is_by_hand
}

pub fn read(paste: Str, domain: Name) -> Reading {
  claim result.accounts_for(paste)
  claim every entry in result.entries { entry.is_fairly_joined() }

  // A name may be pasted below a row that points at it, so it takes a second reading to refuse
  // that.
  first = read_among([], paste, domain)
  owners = first.entries.map(entry => entry.record.name)
  is_unclear = first.entries.any(entry => entry.remedy_for_target(owners) is not none)
  if is_unclear { read_among(owners, paste, domain) } else { first }
}

// `owners` has the names that the paste is known to have records for.
fn read_among(owners: [Name], paste: Str, domain: Name) -> Reading {
  claim result.accounts_for(paste)
  claim every entry in result.entries { entry.is_fairly_joined() }

  gathered = gathering.gather(paste)
  var reading = Reading { skipped: copy gathered.skipped }
  var context = Context { domain, origin: Origin { name: domain } }
  for at, row in gathered.rows {
    invariant every skipped in reading.skipped { skipping.is_fair(skipped, paste.lines()) }
    invariant every line: Int {
      reading.places_of(line)
        == gathered.rows[..at].count(r => r.holds(line))
          + gathered.skipped.count(s => s.holds(line))
    }

    context.enter(row)
    (first_line, last_line) = (row.first_line, row.last_line)
    if first_line == last_line and context.obey(row.text) {
      reading.skipped.push(Skipped { first_line, last_line, reason: :directive })
      continue
    }

    if context.is_dig_row(row.text) { reading.has_dig_row = true }
    entry = context.entry_of(row) catch trouble {
      context.keep_name(row.text)
      reading.unread.push(unread_row(row, trouble, naming.remedy(row, trouble)))
      continue
    }

    context.follow(entry)
    if entry.remedy_for_target(owners) is some(remedy) {
      reading.unread.push(unread_row(row, :unclear_target, remedy))
    } else {
      add_entry(edit reading.entries, entry)
    }
  }

  reading
}

// Of a record's copies, the one that's listed is the first with the longest TTL.
fn add_entry(edit entries: List<Entry>, entry: Entry) {
  record = entry.record
  twin = entries.find_where(other => {
    not other.is_repeat and other.record.name == record.name and other.record.value == record.value
  })

  var is_repeat = false
  if twin is some(at) {
    is_repeat = (entries[at].record.ttl else assumed_ttl) >= (record.ttl else assumed_ttl)
    entries[at].is_repeat = not is_repeat
  }

  entries.push(Entry { ..entry, is_repeat })
}
