// A table's notes, and its text without quotes, can have any character in them. Their brackets,
// semicolons and quote marks don't mean what they would in a zone file.
import ./cells { Cells }
import ./columns { Header }
import ./quotes

// A column that the page doesn't know may hold notes, unless it plainly holds something else.
pub fn is_for_notes(heading: Str) -> Bool {
  columns.parse_heading(heading) == :unused
    and not columns.is_for_buttons(heading)
    and not columns.is_about_proxy(heading)
    and heading.lower_ascii() is not "" | "#" | "no." | "id" | "record id" | "class"
}

// For a row that fits its header, this gives its last cell, which is all that the next line could
// go on from. It gives none if the row only seems to fit, or could as well be a zone file's.
pub fn last_cell(header: Header, line: Str, next: Str) -> Text? {
  found = try header.cells_of(line)
  is_open = found.value.starts_with("\"") and quotes.has_open_quote(found.value)
  match header.divider {
    // A CSV row doesn't fit until its last cell is complete.
    :commas | :semicolons => ""
    _ if is_like_zone_row(header, line, found, next) => none
    // A gap inside the value's quotes doesn't end its cell.
    :gaps if is_open => none
    // This keeps a spreadsheet's own quotes.
    :tabs => line.split('\t').list().last().map(cell => Text(cell.trim()))
    else => header.divider.split(line).last()
  }
}

const zone_marks = ascii_set(`();"`)

// A zone file's row has no marks before its value, and only a comment after it.
fn is_like_zone_row(header: Header, line: Str, found: Cells, next: Str) -> Bool {
  row = header.row_of(line) else panic("its cells were found")
  at = row.find(found.value) else return false
  is_from_spreadsheet = line.contains(`"""`)
  (found.kind != :txt or is_zone_text(found.value, next))
    and not is_from_spreadsheet
    and row[..at].all(cell => cell.bytes.find_in(zone_marks) is none)
    and quotes.without_comment(row[at + 1..].join("")).is_empty()
    and header.cells_in(row[..at + 1]) == found
}

// A bracket that starts text is only a zone file's if quoted pieces follow, or the next line closes
// it.
fn is_zone_text(value: Str, next: Str) -> Bool {
  if not value.starts_with("(") { return value.starts_with("\"") }
  if next.is_blank() and not value.has('"') { return value == "(" }
  both = quotes.without_comment(value) + quotes.without_comment(next)
  both.trim_prefix("(").trim().get(0) is none | some('"')
    or (quotes.has_open_bracket(value) and not quotes.has_open_bracket(both))
}
