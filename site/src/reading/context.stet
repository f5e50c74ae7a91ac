// Makes a record of one row, in the light of the rows above it.
import ../dns/names { Name, Origin }
import ../dns/records { Ttl }
import ./cells { Trouble }
import ./columns { Header }
import ./csv_rows
import ./entries { Entry }
import ./fitting
import ./guessed_values
import ./guessing { Guess }
import ./naming { Above }
import ./notes
import ./quotes
import ./rows { Row }
import ./strays
import ./words

// What the rows above have settled.
pub type Context {
  domain: Name,
  origin: Origin,
  default_ttl: Ttl? = none,
  above: Above,
  header: Header? = none,
  first_line: Text? = none,  // The first row that was read by that header.
}

pub fn Context.new(domain: Name) -> Context {
  Context { domain, origin: Origin { name: domain }, above: Above(domain) }
}

// A new header, or the end of one, starts another paste.
pub fn Context.enter(edit self, row: Row) {
  if row.header == @header { return }
  @header = row.header
  @first_line = none
  @above.start_paste()
}

pub fn Context.follow(edit self, entry: Entry) {
  @above.follow(entry)
  if not entry.is_guessed and @first_line is none { @first_line = entry.row.text }
}

pub fn Context.follow_unread(edit self, row: Row) { @above.follow_unread(row.text, @origin) }

// Returns false if the row isn't a zone file's $ORIGIN or $TTL.
pub fn Context.obey(edit self, row: Str) -> Bool {
  [directive, argument] = row.cut(';').0.words().list()[..] else return false
  match directive {
    "$ORIGIN" => {
      name = @origin.complete_target(argument) else return false
      @origin = Origin { name, is_strict: true }
    }
    "$TTL" => @default_ttl = words.parse_ttl(argument) else return false
    else => return false
  }

  @above.start_zone_file()
  true
}

// dig gives a full name with its final dot, a TTL and then IN, and never an $ORIGIN.
pub fn Context.is_dig_row(self, row: Str) -> Bool {
  [name, ttl, class, ..] = row.words().list()[..] else return false
  not @origin.is_strict
    and name.ends_with(".")
    and words.parse_ttl(ttl) is not none
    and class.lower_ascii() == "in"
}

pub fn Context.entry_of(self, row: Row) -> Entry fails Trouble {
  claim if succeeds { result.row == row and result.is_fairly_joined() }
  claim if succeeds and row.is_stacked { strays.is_all_read(row.text, result.cells) }

  if row.header is some(header) and header.is_switched_off(row.text, row.is_stacked) {
    fail Trouble.switched_off
  }

  entry = @likeliest_entry(row)
  if row.header is some(header) { notes.check(header, row.text, entry.cells) }
  naming.check_slip(entry, @domain)
  if row.is_stacked and not strays.is_all_read(row.text, entry.cells) { fail Trouble.stray_line }
  if not entry.is_guessed and row.header is some(header) {
    if fitting.is_stranger(header, row.text, entry.cells, @first_line) {
      fail Trouble.other_columns
    }

    @above.check_fit(header, row.text, entry.cells, @first_line)
  }

  entry
}

fn Context.likeliest_entry(self, row: Row) -> Entry fails Trouble {
  if row.header is some(header) and header.cells_of(row.text) is some(found) {
    if header.may_divide_text(row.text, found) { fail Trouble.unclear_end }
    cells = csv_rows.with_spaces(found, row.text)

    // A header means a panel, whatever zone file was pasted above it.
    origin = Origin { name: @domain }
    record = cells.record(origin, @domain)
    return Entry {
      record,
      row,
      cells,
      is_guessed: false,
      other_target: cells.other_target(record, origin),
    }
  }

  // A CSV row that was whole on its first line has no cell for the piece on the next.
  if row.text.cut('\n') is (first, some(_)) and csv_rows.is_text(first) {
    fail Trouble.one_or_several
  }

  // The "mx" in `@,TXT,v=spf1 mx -all` isn't its type.
  var guesses = guessing.guesses(row.text)
  is_csv = guesses.is_empty() or (guesses[0].name.has(',') and csv_rows.is_text(row.text))
  guesses = if is_csv {
    guessing.guesses(rows.commas_to_tabs(row.text))
  } else {
    guesses.map(guess => with_brackets_joined(guess))
  }

  var first_trouble: Trouble? = none
  for guess in guesses {
    return @guessed_entry(row, guess, is_csv) catch trouble {
      if naming.ends_guessing(trouble, guess) { fail trouble }
      first_trouble = if trouble == :unclear_name { trouble } else { first_trouble else trouble }
      continue
    }
  }

  fail first_trouble else Trouble.not_a_record
}

// A zone file's brackets say that their lines are one value. A panel's don't.
fn with_brackets_joined(guess: Guess) -> Guess {
  if guess.is_kind_first { return guess }
  Guess { ..guess, rest: quotes.join_bracketed(guess.rest) }
}

fn Context.guessed_entry(self, row: Row, guess: Guess, is_csv: Bool) -> Entry fails Trouble {
  var cells = guessed_values.cells_of(guess)

  // A zone file's rows have no commas between their cells, never start with a type and then a name,
  // and have only a value after the type. A header above means that the zone file has ended.
  is_panel_row = is_csv or guess.is_kind_first or guessed_values.has_more_than(guess, cells.value)
  is_in_zone = not is_panel_row and row.header is none
  if @above.name_for(guess, is_panel_row) is some(name) { cells.name = name }
  if is_csv { cells = csv_rows.with_spaces(cells, row.text) }

  origin = if is_in_zone { @origin } else { Origin { name: @domain } }
  var record = cells.record(origin, @domain)
  if is_in_zone and record.ttl is none { record.ttl = @default_ttl }
  other_target = cells.other_target(record, origin)
  style = @above.style_of(row.text, guess, is_panel_row)
  entry = Entry { record, row, cells, is_guessed: true, other_target, style }
  @above.check_guess(entry, guess, is_panel_row)
  entry
}
