// A row of a paste, which may have been several lines, and what can be told of one at a glance.
import ./cells { Cells }
import ./columns { Header }
import ./comments
import ./csv_rows
import ./guessed_values
import ./guessing { Guess }
import ./keys
import ./notes
import ./quotes
import ./stacks { Line }
import ./words

// Lines count from 1. `header` is that of the table that the row is in. A text record's row keeps
// each line break that isn't plainly a wrap, for breaks.stet to judge once the value has been
// found.
pub data Row {
  text: Text,
  first_line: Int,
  last_line: Int,
  header: Header? = none,
  is_stacked: Bool = false,
}

pub fn range_text(first_line: Int, last_line: Int) -> Text {
  if first_line == last_line { "{first_line}" } else { "{first_line}–{last_line}" }
}

pub fn Row.line_range(self) -> Text { range_text(@first_line, @last_line) }

fn fits(line: Str, header: Header?) -> Bool {
  header is some(known) and known.cells_of(line) is not none
}

// A CSV row may start with a quote too.
fn is_piece(line: Str) -> Bool {
  line.trim().starts_with("\"") and csv_rows.split(line) is none
}

// Whether a row has a type where a record would, even if the rest of it is wrong. The "mx" in a
// piece such as "v=spf1 mx -all" isn't one.
pub fn starts_record(line: Str, header: Header?) -> Bool {
  if fits(line, header) { return true }
  if is_piece(line) { return false }
  not guessing.guesses(line).is_empty() or not guessing.guesses(commas_to_tabs(line)).is_empty()
}

// Inside quotes, a word such as SPF's "mx" is only a type if its line is a whole record, or if it's
// in capitals and the line doesn't close the quote.
fn interrupts_text(line: Str, header: Header?) -> Bool {
  if starts_zone_file(line) { return true }
  if not starts_record(line, header) { return false }
  is_whole = guesses_for(line).any(guess => {
    (guessed_values.cells_of(guess) catch _ { return false }).is_well_formed()
  })

  front = quotes.without_comment(line)
  closes =
    quotes.has_open_quote(front) and front.cut('"').0.bytes.last() is not some(' ' | '\t' | ',')
  is_whole or (not closes and front.replace(",", " ").words().list().any(stacks.is_kind))
}

fn guesses_for(line: Str) -> List<Guess> {
  guessing.guesses(line) + guessing.guesses(commas_to_tabs(line))
}

fn is_text(row: Row) -> Bool {
  if row.header?.cells_of(row.text) is some(cells) { return cells.kind == :txt }
  csv_rows.is_text(row.text) or guessing.guesses(row.text).any(guess => guess.kind == :txt)
}

pub fn commas_to_tabs(line: Str) -> Text { columns.Divider.commas.split(line).join("\t") }

pub fn Row.likeliest_cells(self) -> Cells? {
  if @header?.cells_of(@text) is some(cells) { return cells }
  guess = try guesses_for(@text).first()
  guessed_values.cells_of(guess) catch _ { return none }
}

const key_enders = ascii_set("; \t,|")
const labels = ["Priority:", "Weight:", "Port:", "Target:", "Destination:"]

fn last_cell_of(row: Row, below: [Line]) -> Text? {
  notes.last_cell(try row.header, row.text, below)
}

// Gives the row's text with the first line below it added, if that line goes on from it.
pub fn continued(row: Row, below: [Line]) -> Text? {
  line = below[0].text
  if is_piece(line) and awaits_type(row) { return "{row.text.trim_end()}\n{line.trim()}" }
  if not starts_record(row.text, row.header) { return none }
  if row.header is some(header) and notes.likely_cells(header, line) is not none { return none }

  last_cell = last_cell_of(row, below)
  so_far = (if last_cell is none {
    comments.cut_from(row.text, row.header)
  } else {
    row.text[..]
  }).trim_end()

  next = line.trim()
  if so_far.is_empty() or (words.is_clutter(next) and not next.is_empty()) { return none }

  is_open = quotes.has_open_quote(last_cell else so_far)
  is_quoted = is_open and (last_cell?.starts_with("\"") else opens_value(so_far, '"'))
  is_bracketed = last_cell is none and quotes.has_open_bracket(so_far) and opens_value(so_far, '(')
  is_next_row = if is_quoted {
    interrupts_text(line, row.header)
  } else {
    starts_record(if is_bracketed { quotes.without_comment(line) } else { line }, row.header)
  }

  if is_next_row { return none }

  // A spreadsheet puts a whole cell in quotes, so pieces can meet even where a quote seems open.
  is_between_pieces =
    so_far.ends_with("\"") and is_piece(next) and not (is_open and so_far.ends_with(`\"`))

  // A line break inside quotes is only where the screen ran out, so spaces beside it are kept.
  if is_quoted and not is_between_pieces { return row.text + line }
  line_break = if not next.is_empty() and is_text(row) { "\n" } else { " " }
  if is_bracketed {
    // What looks like a comment may be text, so it's only cut to make way for more.
    if next.is_empty() { return row.text }
    return quotes.without_comment(row.text.trim_end()) + line_break + line
  }

  if is_between_pieces { return so_far + line_break + next }
  if keys.goes_on(so_far, next.cut_in(key_enders).0) { return so_far + next }
  if labels.any(label => next.starts_with(label)) { return so_far + line_break + next }
  none
}

// A line that would only lengthen a cell that isn't read, such as a note, has to stand alone. So
// does one that would only fill such a cell, in a row that was too short to fit.
pub fn is_swallowed(row: Row, line: Str, longer: Str) -> Bool {
  cells = row.header?.cells_of(longer) else return false
  if line.is_blank() { return false }
  if row.header?.cells_of(row.text) is some(own) { return cells == own }
  [cells.name, cells.value, cells.ttl, cells.priority].all(cell => row.text.contains(cell))
    and not quotes.has_open_bracket(cells.value)
}

// Where a table's type comes after its value, a row can reach a closing quote before it has a type.
fn awaits_type(row: Row) -> Bool {
  header = row.header else return false
  cells = header.divider.split(row.text)
  last = cells.last() else return false
  last.starts_with("\"")
    and last.ends_with("\"")
    and header.columns.get(cells.size - 1) == :value
    and not header.columns[..cells.size].has(:kind)
}

fn opens_value(row: Str, opener: Ascii) -> Bool {
  guessing.guesses(row).first()?.is_opened_by(opener) else true
}

pub fn starts_zone_file(line: Str) -> Bool {
  line.words().list().first() is some("$ORIGIN" | "$TTL")
}

pub spec fn Row.holds(self, line: Int) -> Bool { @first_line <= line <= @last_line }

// A row of one line is that line as it was pasted.
pub spec fn Row.is_from(self, pasted: [Str]) -> Bool {
  1 <= @first_line <= @last_line <= pasted.size
    and if @first_line == @last_line { @text == pasted[@first_line - 1] }
}

pub spec fn Row.is_pasted_as(self, lines: [Text], pasted: [Str]) -> Bool {
  1 <= @first_line <= @last_line <= pasted.size
    and lines.size == @last_line - @first_line + 1
    and every i, line in lines { line == pasted[@first_line - 1 + i] }
}

// A row's own text may have lost a comment or a line break, so these come from the paste.
pub fn Row.lines_in(self, pasted: [Str]) -> List<Text> {
  require 1 <= @first_line <= @last_line <= pasted.size
  claim @is_pasted_as(result, pasted)

  pasted[@first_line - 1..@last_line].map(line => Text(line))
}
