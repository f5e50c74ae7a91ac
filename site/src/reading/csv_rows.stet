// A CSV cell may have line breaks in it. This puts such a text record's row back together, breaks
// and all, and leaves every other line as it is.
import unicode
import ./cells { Cells }
import ./columns { Divider }
import ./comments
import ./lines { Line, is_untouched, run_to }
import ./stacks
import ./words

// Gives none unless it's CSV, with enough cells for a name, a type and a value.
pub fn split(row: Str) -> List<Text>? {
  [Divider.commas, :semicolons]
    .map(divider => divider.split(row))
    .first_where(cells => cells.size >= 3)
}

pub fn is_text(row: Str) -> Bool {
  split(row) is some(cells) and cells.any(cell => words.parse_kind(cell) == :txt)
}

// Cells are trimmed, but text keeps the spaces that were inside its cell's quotes.
pub fn with_spaces(found: Cells, row: Str) -> Cells {
  if found.kind != :txt { return found }
  for cell in columns.split_csv(row, ',') + columns.split_csv(row, ';') {
    if unicode.trim(cell) == found.value and row.contains("\"{cell.replace(`"`, `""`)}\"") {
      return Cells { ..found, value: cell }
    }
  }

  found
}

// A quote inside a cell is doubled, so only one that opens or closes a cell can be left over.
fn has_odd_quote(line: Line) -> Bool { line.text.count("\"") % 2 == 1 }

fn joined(lines: [Line]) -> Line {
  if lines.size == 1 { return lines[0] }
  text = lines.map(line => line.text).join("\n")
  Line { text, first: lines[0].first, last: lines[lines.size - 1].last }
}

// No header is known yet, so this can't go by a column.
fn has_kind_in_any_cell(line: Line) -> Bool {
  split(line.text.replace("\"", "")) is some(cells)
    and cells.any(cell => words.parse_kind(cell) is not none)
}

// How many lines the row that starts here has, if it has several. A zone file's comment may quote
// such a row, but it ends with its line. Lines that each have a type are several rows, with stray
// quote marks.
fn row_size(lines: [Line], above: [Line]) -> Int? {
  if not has_odd_quote(lines[0]) { return none }
  size = 2 + try lines[1..].find_where(has_odd_quote)
  row = joined(lines[..size]).text
  is_row = is_text(row)
    and lines[..size].count(has_kind_in_any_cell) <= 1
    and not comments.hides_csv_row(lines[0].text, row, above)
  if is_row { size } else { none }
}

// The paste's lines, with each stacked row and each CSV row on one of its own.
pub fn gather(paste: Str) -> List<Line> {
  claim run_to(result, paste.lines().size)
  claim every line in result { is_untouched(line, paste.lines()) }

  lines = stacks.unstack(paste)
  var found = List<Line>(), at = 0
  while at < lines.size {
    invariant run_to(found, if at == 0 { 0 } else { lines[at - 1].last })

    size = row_size(lines[at..], lines[..at]) else 1
    prove every i in at + 1..lines.size { lines[at].last < lines[i].last }
    found.push(joined(lines[at..at + size]))
    at += size
  }

  found
}
