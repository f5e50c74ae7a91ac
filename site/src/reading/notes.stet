// A table's notes, and its text without quotes, can have any character in them. Their brackets,
// semicolons and quote marks don't mean what they would in a zone file.
import ../dns/names { Origin }
import ./cells { Cells, Trouble }
import ./columns { Header }
import ./guessing
import ./lines { Line }
import ./quotes
import ./stacks

// A column that the page doesn't know may hold notes, unless it plainly holds something else.
pub fn is_for_notes(heading: Str) -> Bool {
  columns.parse_heading(heading) == :unused
    and not columns.is_for_buttons(heading)
    and not columns.is_about_proxy(heading)
    and heading.lower_ascii() is not "" | "#" | "no." | "id" | "record id" | "class"
}

// The same text, with no quote mark left that could hide a divider.
fn disarmed(header: Header, text: Str) -> Text {
  match header.divider {
    :commas | :semicolons => text.replace("\"", "")
    :bars => text.replace("\"", "'")
    else => text
  }
}

// A line's cells if it fits the header, or would but for a stray quote mark.
pub fn likely_cells(header: Header, line: Str) -> Cells? {
  if header.cells_of(line) is some(found) { return found }
  if line.has('"') { header.cells_of(disarmed(header, line)) } else { none }
}

// Whether a row has a type in its column, or has one that a note may have pushed out of it. Only
// tabs keep the type in its column, whatever a note has in it. IN is a zone file's.
pub fn has_kind_despite_notes(header: Header, line: Str) -> Bool {
  plain = disarmed(header, line)
  row = header.divider.split(plain)
  header.has_kind_in_column(line)
    or header.has_kind_in_column(plain)
    or (header.divider != :tabs and row.any(cell => stacks.is_kind(cell)) and not row.has("IN"))
}

// Refuses a row if its marks may have changed what was found in it.
pub fn check(header: Header, line: Str, found: Cells) fails Trouble {
  if may_join_cells(header, line) { fail Trouble.stray_quote }
  if may_be_misread(header, line, found) { fail Trouble.unclear_note }
}

// Whether a quote mark with no partner may have made one cell of several.
fn may_join_cells(header: Header, line: Str) -> Bool {
  plain = disarmed(header, line)
  if plain == line { return false }
  (row, has_bars) = (header.divider.split(line), header.divider == :bars)
  if has_bars and row.any(cell => cell.has('|') and quotes.has_open_quote(cell)) { return true }
  found = header.cells_of(line)
    else return (has_bars or row.is_empty()) and has_kind_despite_notes(header, line)

  // Two such marks look like a pair, but leave the row short. Around a value, they're CSV's own.
  value = disarmed(header, found.value).trim()
  is_csv_value = not has_bars and header.divider.split(value).size > 1
  has_empty_end = not line.trim().starts_with("|") and line.trim().ends_with("|")
  row.size + (if has_empty_end { 1 } else { 0 }) < header.columns.size
    and header.headings.any(heading => is_for_notes(heading))
    and not is_csv_value
    and header.cells_of(plain) is some(other)
    and other != Cells { ..found, value }
}

// Among gaps, a row with an empty cell doesn't fit, and is read as if it had no header. A note in
// quotes then looks like a piece of the text, and a note's semicolon like the start of a comment.
fn may_be_misread(header: Header, line: Str, found: Cells) -> Bool {
  if header.divider != :gaps { return false }
  notes_at = header.headings.find_where(heading => is_for_notes(heading)) else return false
  is_short = header.divider.split(line).size < header.columns.size
  if not is_short or guessing.has_class(line) or not has_kind_despite_notes(header, line) {
    return false
  }

  front = quotes.without_comment(line)
  may_lose_cell = header.columns[notes_at..].any(column => column != :unused)
    and header.divider.split(line[front.size..]).size > 1
    and not found.value.has(';')
  may_lose_cell or header.divider.split(front).count(cell => cell.starts_with("\"")) > 1
}

// In a row that fits its header, the next line could only go on from the last cell.
pub type LastCell =
  | unknown          // The row doesn't fit, only seems to, or could as well be a zone file's.
  | complete         // No quote mark in it is open.
  | may_go_on(Text)  // It's open if it has a quote mark with no partner.

pub fn last_cell(header: Header, line: Str, below: [Line]) -> LastCell {
  found = likely_cells(header, line) else return :unknown
  if header.divider != :semicolons and is_like_zone_row(header, line, found, below) {
    return :unknown
  }

  last = match header.divider {
    // A CSV row doesn't fit until its last cell is complete.
    :commas | :semicolons => return :complete
    // A gap inside the value's quotes doesn't end its cell.
    :gaps if found.value.starts_with("\"") and quotes.has_open_quote(found.value) => return :unknown
    // This keeps a spreadsheet's own quotes.
    :tabs => Text((line.cut_last('\t').1 else line).trim())
    else => header.divider.split(line).last() else return :unknown
  }

  // A note's quote is only open if there's another to close it.
  if last == found.value or next_text(below).has('"') { :may_go_on(last) } else { :complete }
}

// The next line that has more than a comment on it.
fn next_text(below: [Line]) -> Text {
  below.first_where(line => not quotes.without_comment(line.text).is_blank())?.text else ""
}

const zone_marks = ascii_set(`();"`)

// A zone file's row has no marks before its value. After it there's only a comment, or the rest of
// what's in its brackets. Where the header puts the name last, that's where its value lands.
fn is_like_zone_row(header: Header, line: Str, found: Cells, below: [Line]) -> Bool {
  row = header.row_of(line) else return false
  if Origin { name: "example" }.complete_owner(found.name) is none { return true }
  at = row.find(found.value) else return false
  is_from_spreadsheet = line.contains(`"""`)
  after = quotes.without_comment(row[at + 1..].join(""))
  (found.kind != :txt or is_zone_text(found.value, below))
    and not is_from_spreadsheet
    and row[..at].all(cell => cell.bytes.find_in(zone_marks) is none)
    and (after.is_empty() or quotes.has_open_bracket(found.value))
    and header.cells_in(row[..at + 1]) == found
}

// A bracket that starts text is only a zone file's if a quoted piece follows, or if the next line
// closes it.
fn is_zone_text(value: Str, below: [Line]) -> Bool {
  if not value.starts_with("(") { return value.starts_with("\"") }
  both = quotes.without_comment(value) + quotes.without_comment(next_text(below))
  both.trim_prefix("(").trim().starts_with("\"")
    or (quotes.has_open_bracket(value) and not quotes.has_open_bracket(both))
}
