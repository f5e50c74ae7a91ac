// Some panels' tables are copied with each cell on a line of its own. This puts those rows back
// together, with tabs between their cells, and leaves every other line as it is.
import ./columns { Shape }
import ./keys
import ./lines { Line, is_untouched, run_to }
import ./slipping
import ./words

// A host may be called "mx", so a type has to be in capitals.
pub fn is_kind(cell: Str) -> Bool {
  word = cell.cut(' ').0
  words.parse_kind(cell) is not none and word == word.upper_ascii()
}

// Quoted pieces that follow one another are in the same cell. A key may lack its outer quotes.
fn is_next_piece(cell: Str, line: Str) -> Bool {
  is_text = cell.get(0) is some('"' | '(') or keys.starts_with_version(cell)
  is_text and cell.ends_with("\"") and line.starts_with("\"")
}

// The lines from here on that could be cells. Blank lines between them are passed over.
fn cell_lines(lines: [Line], most: Int) -> List<Line> {
  claim every cell in result {
    any line in lines { line.last == cell.last }
  }

  var cells = List<Line>()
  for line in lines {
    text = line.text.trim()
    if text.has('\t') { break }
    if text.is_empty() { continue }
    if cells.last() is some(above) and is_next_piece(above.text, text) {
      cells[cells.size - 1] = Line { ..above, text: "{above.text}\n{text}", last: line.last }
    } else if cells.size == most {
      break
    } else {
      cells.push(Line { ..line, text })
    }
  }

  cells
}

const most_columns = 12

const data_bytes = ascii_set(`0123456789.@=*_"`)

fn is_data(cell: Line) -> Bool {
  columns.parse_heading(cell.text) == :unused and cell.text.bytes.find_in(data_bytes) is not none
}

// The headings run up to the first row, which is found by its type. If that row's type is unknown,
// or its value has a second line, they stop short at the first cell that can't be a heading.
fn header_in(lines: [Line]) -> Shape? {
  if columns.parse_heading(lines[0].text) == :unused { return none }
  cells = cell_lines(lines, 2 * most_columns)
  headings = cells.map(cell => columns.parse_heading(cell.text))
  kind_at = try headings.find(:kind)
  name_at = try headings.find(:name)
  first_kind = try cells.find_where(cell => is_kind(cell.text))
  first_row = slipping.first_row_start(cells, first_kind, kind_at, name_at)
  size = min(first_row, cells.find_where(is_data) else first_row)
  if size <= 0 or not columns.has_essentials(headings[..size]) { return none }

  // A badge such as "Active" above a table would push its last heading into the first row.
  is_badge = headings[0] is :status | :enabled and headings[size] is not :unused | :enabled
  if is_badge { none } else { Shape { columns: headings[..size], kind_at, name_at } }
}

// An empty cell leaves no line, so a row may be shorter than its header. If that cell is a name
// before the type, the type comes early.
fn row_in(lines: [Line], shape: Shape) -> List<Line>? {
  if lines[0].text.is_blank() { return none }
  cells = cell_lines(lines, shape.columns.size + shape.kind_at)
  kind_at = try cells[..min(shape.kind_at + 1, cells.size)].find_last_where(c => is_kind(c.text))
  if kind_at < shape.kind_at and not shape.is_name_first() { return none }

  // A spare button isn't a name.
  is_button = words.is_clutter(cells[0].text) and slipping.is_capitalized(cells[0].text)
  if is_button and shape.is_name_first() and kind_at == shape.kind_at { return none }

  var size = shape.columns.size - (shape.kind_at - kind_at)
  if cells[kind_at + 1..].find_where(cell => is_kind(cell.text)) is some(between) {
    size = min(size, slipping.next_row_start(cells, kind_at, kind_at + 1 + between, shape))
  }

  cells[..min(size, cells.size)]
}

fn numbered(pasted: [Str]) -> List<Line> {
  claim result.size == pasted.size
  claim every i, line in result {
    line.first == i + 1 and line.last == i + 1 and line.text == pasted[i]
  }

  List.filled_by(pasted.size, i => Line { text: pasted[i], first: i + 1, last: i + 1 })
}

pub fn unstack(paste: Str) -> List<Line> {
  claim run_to(result, paste.lines().size)
  claim every line in result { is_untouched(line, paste.lines()) }

  lines = numbered(paste.lines())
  var found = List<Line>(), shape: Shape? = none, at = 0
  while at < lines.size {
    invariant 0 <= at <= lines.size and run_to(found, at)

    var cells: List<Line>? = none
    if header_in(lines[at..]) is some(header) {
      shape = header
      cells = cell_lines(lines[at..], header.columns.size)
    } else if shape is some(known) {
      cells = row_in(lines[at..], known)
    }

    line = if cells is some(row) { joined(lines[at], row) } else { lines[at] }
    at = line.last
    found.push(line)
  }

  found
}

fn joined(start: Line, cells: [Line]) -> Line {
  last = cells[cells.size - 1].last
  if last == start.last { return start }
  Line { ..start, text: cells.map(cell => cell.text).join("\t"), last, is_stacked: true }
}
