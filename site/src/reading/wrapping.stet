// Decides where a row ends, by whether the line below it goes on from it. A line that does is only
// added to the row. breaks.stet judges later whether the lines make one value.
import ./columns { Header }
import ./comments
import ./guessed_values
import ./guessing
import ./keys
import ./lines { Line }
import ./notes
import ./quotes
import ./rows { Row }
import ./stacks
import ./words

// Gives the row's text with the first line below it added, if that line goes on from it.
pub fn continued(row: Row, below: [Line]) -> Text? {
  line = below[0].text

  // A row that has yet to reach its type isn't a record, so the usual questions can't be asked.
  longer = if rows.is_piece(line) and awaits_type(row) {
    "{row.text.trim_end()}\n{line.trim()}"
  } else {
    try continued_record(row, below)
  }

  // Whatever linked the line to the row, it stands alone if it would be lost there.
  if would_be_dropped(line, row, longer) { none } else { longer }
}

fn continued_record(row: Row, below: [Line]) -> Text? {
  line = below[0].text

  // 1. Only a record goes on, and never to the table's next row or its buttons, even if a quote is
  // still open.
  if not rows.starts_record(row.text, row.header) or stands_alone(line, row.header) { return none }

  // 2. Nor does it go on to any other record. What counts as one depends on what the row left open.
  ending = try ending_of(row, below)
  if is_next_row(line, ending, row.header) { return none }

  // 3. Something at the end of the row, or at the start of the line, has to link the two.
  link = try link_to(line, ending)
  joined(row, ending, link, line)
}

// Where a table's type comes after its value, a row can reach a closing quote before it has a type.
fn awaits_type(row: Row) -> Bool {
  header = row.header else return false
  cells = header.divider.split(row.text)
  last = cells.last() else return false
  last.starts_with("\"")
    and last.ends_with("\"")
    and header.columns.get(cells.size - 1) == :value
    and not header.columns[..cells.size].has(:kind)
}

fn stands_alone(line: Str, header: Header?) -> Bool {
  (header is some(known) and notes.likely_cells(known, line) is not none)
    or (not line.trim().is_empty() and words.is_clutter(line.trim()))
}

// A quote mark with no partner is only open if it starts a value or a cell. Any other is a stray.
type Quote = closed | stray | open

// How a row ends. `text` is the row without any comment, or any space at its end.
data Ending { text: Str, quote: Quote = :closed, is_in_brackets: Bool = false }

// Gives none if the row is all comment.
fn ending_of(row: Row, below: [Line]) -> Ending? {
  header = row.header else return ending_as_zone_row(row)
  text = row.text.trim_end()
  match notes.last_cell(header, row.text, below) {
    :unknown => ending_as_zone_row(row)
    :may_go_on(cell) if quotes.has_open_quote(cell) => Ending {
      text,
      quote: if cell.starts_with("\"") { :open } else { :stray },
    }
    :may_go_on(_) | :complete => Ending { text }
  }
}

// Comments and brackets only count in a row that may be a zone file's.
fn ending_as_zone_row(row: Row) -> Ending? {
  text = comments.cut_from(row.text, row.header).trim_end()
  if text.is_empty() { return none }

  var ending = Ending { text }
  if quotes.has_open_quote(text) {
    ending.quote = if opens_value(text, '"') { :open } else { :stray }
  }

  ending.is_in_brackets = quotes.has_open_bracket(text) and opens_value(text, '(')
  ending
}

fn opens_value(row: Str, mark: Ascii) -> Bool {
  guessing.guesses(row).first()?.is_opened_by(mark) else true
}

fn is_next_row(line: Str, ending: Ending, header: Header?) -> Bool {
  if ending.quote == :open { return interrupts_text(line, header) }
  rows.starts_record(
    if ending.is_in_brackets { quotes.without_comment(line) } else { line },
    header,
  )
}

// Inside quotes, a word such as SPF's "mx" is only a type if its line is a whole record, or if it's
// in capitals and the line doesn't close the quote.
fn interrupts_text(line: Str, header: Header?) -> Bool {
  if rows.starts_zone_file(line) { return true }
  if not rows.starts_record(line, header) { return false }
  is_whole = rows.guesses_for(line).any(guess => {
    (guessed_values.cells_of(guess) catch _ { return false }).is_well_formed()
  })

  front = quotes.without_comment(line)
  closes =
    quotes.has_open_quote(front) and front.cut('"').0.bytes.last() is not some(' ' | '\t' | ',')
  is_whole or (not closes and front.replace(",", " ").words().list().any(stacks.is_kind))
}

// Why a line goes on from a row. Where there are several reasons, the first counts.
type Link =
  | open_quote    // The screen ran out partway through quoted text.
  | open_bracket  // A zone file's bracket has yet to be closed.
  | next_piece    // The row ends with a quoted piece, and the line starts with one.
  | rest_of_key   // The row ends partway through a DKIM key, and the line is more of it.
  | labeled_part  // The line is a part of an MX or SRV record, as in "Port: 993".

const key_enders = ascii_set("; \t,|")
const labels = ["Priority:", "Weight:", "Port:", "Target:", "Destination:"]

fn link_to(line: Str, ending: Ending) -> Link? {
  next = line.trim()

  // A spreadsheet puts a whole cell in quotes, so pieces can meet even where a quote seems open.
  is_escaped = ending.quote != :closed and ending.text.ends_with(`\"`)
  is_next_piece = ending.text.ends_with("\"") and not is_escaped and rows.is_piece(next)

  if ending.quote == :open and not is_next_piece { return :open_quote }
  if ending.is_in_brackets { return :open_bracket }
  if is_next_piece { return :next_piece }
  if keys.goes_on(ending.text, next.cut_in(key_enders).0) { return :rest_of_key }
  if labels.any(label => next.starts_with(label)) { :labeled_part } else { none }
}

fn joined(row: Row, ending: Ending, link: Link, line: Str) -> Text {
  match link {
    // The spaces on both sides of the break are part of the text.
    :open_quote => row.text + line
    // What looks like a comment may be text, so it's only cut to make way for more.
    :open_bracket if line.trim().is_empty() => row.text
    :open_bracket => quotes.without_comment(row.text.trim_end()) + line_break(row) + line
    :next_piece | :labeled_part => ending.text + line_break(row) + line.trim()
    :rest_of_key => ending.text + line.trim()
  }
}

// Only text keeps its breaks, since only text has to have them judged.
fn line_break(row: Row) -> Str {
  if row.is_text() { "\n" } else { " " }
}

// Whether a line would only lengthen a cell that isn't read, such as a note, or only fill such a
// cell in a row that was too short to fit.
fn would_be_dropped(line: Str, row: Row, longer: Str) -> Bool {
  if line.is_blank() { return false }
  cells = row.header?.cells_of(longer) else return false
  if row.header?.cells_of(row.text) is some(own) { return cells == own }
  [cells.name, cells.value, cells.ttl, cells.priority].all(cell => row.text.contains(cell))
    and not quotes.has_open_bracket(cells.value)
}
