// Decides whether a semicolon starts a comment. In a zone file, the first that's outside quotes
// does, and `quotes.without_comment` cuts there. But semicolons may also divide a table's cells, or
// be part of a note or of text without quotes. What settles it depends on how much is known by
// then, so there are four questions, which come here in the order that a paste meets them.
import ./columns { Divider, Header }
import ./guessing
import ./lines { Line }
import ./notes
import ./quotes

// 1. Whether the quote that would open a CSV row of several lines is in a comment. A semicolon
// before the row's first comma or open quote starts one, unless a table above explains it. `row` is
// all that the row would be, and `first_line` is its start.
pub fn hides_csv_row(first_line: Str, row: Str, above: [Line]) -> Bool {
  front = quotes.without_comment(first_line)
  is_in_cells = front.count("\"") % 2 == 1 or quotes.split(front, ',').size > 1
  if front == first_line or is_in_cells { return false }

  may_be_divider = not first_line.starts_with("; ")
    and not is_after_whole_row(first_line, front)
    and above.any(line => columns.parse_header(line.text)?.divider == :semicolons)
  not may_be_divider and not starts_with_note(row, above)
}

// 2. Whether a line's headings are in a comment. One may name a zone file's columns, but the rows
// don't keep to them.
pub fn hides_header(line: Str, divider: Divider) -> Bool {
  front = quotes.without_comment(line)
  if divider != :semicolons {
    headings = divider.split(front)
    return not columns.has_essentials(headings.map(heading => columns.parse_heading(heading)))
  }

  front.is_blank() or (is_after_whole_row(line, front) and columns.parse_heading(front) == :unused)
}

// 3. Whether a line that would be skipped, as a comment is, may be a row of the table instead. A
//    row
// can start that way if it has semicolons and an empty first cell, or starts with its text or a
// note.
pub fn may_be_table_row(line: Str, header: Header) -> Bool {
  fits = notes.likely_cells(header, line) is not none
  starts_freely = header.columns[0] == :value or notes.is_for_notes(header.headings[0])
  if starts_freely or header.divider == :semicolons {
    fits or notes.has_kind_despite_notes(header, line)
  } else {
    fits and not line.starts_with(";")
  }
}

// 4. What's left of a row that may be a zone file's, for the next line to go on from. Its semicolon
// starts a comment, unless it's in text without quotes.
pub fn cut_from(row: Str, header: Header?) -> Str {
  front = quotes.without_comment(row)
  if front.size == row.size or front.is_blank() { return front }
  guess = guessing.guesses(front).first() else {
    return if header?.cells_of(row) is not none { front } else { row }
  }

  is_quoted = (front.has('"') and guess.is_opened_by('"')) or front.trim_end().ends_with("(")
  if guess.kind != :txt or is_quoted { front } else { row }
}

// Whether a line has a semicolon, and `front`, which is before it, is more than a table's first
// cell could hold.
fn is_after_whole_row(line: Str, front: Str) -> Bool {
  count = front.words().list().size
  has_data = front.bytes.any(byte => byte.is_digit() or byte is '.' | '@' | '"')
  front.size < line.size and (count > 2 or (count == 2 and (has_data or front != front.trim())))
}

fn starts_with_note(row: Str, above: [Line]) -> Bool {
  header = above.filter_map(line => columns.parse_header(line.text)).last() else return false
  notes.is_for_notes(header.headings[0]) and header.cells_of(row) is not none
}
