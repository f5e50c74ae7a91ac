// Some panels' tables are copied with each cell on a line of its own. This puts those rows back
// together, with tabs between their cells, and leaves every other line as it is.
import ./columns { Column }
import ./slipping
import ./words

// Lines count from 1.
pub data Line { text: Text, first: Int, last: Int, is_stacked: Bool = false }

// Each line starts where the one before it ended, and together they run from 1 to `end`.
pub spec fn run_to(lines: [Line], end: Int) -> Bool {
  (if lines.size == 0 {
    end == 0
  } else {
    lines[0].first == 1 and lines[lines.size - 1].last == end
  })
    and (every line in lines { 1 <= line.first <= line.last <= end })
    and every i in 1..lines.size { lines[i].first == lines[i - 1].last + 1 }
}

// A line that wasn't joined to another is as it was pasted.
pub spec fn is_untouched(line: Line, pasted: [Str]) -> Bool {
  if line.first == line.last {
    1 <= line.first <= pasted.size and line.text == pasted[line.first - 1]
  }
}

// A table's columns, and which of them have the type and the name.
type Shape { columns: List<Column>, kind_at: Int, name_at: Int }

// A host may be called "mx", so a type has to be in capitals.
pub fn is_kind(cell: Str) -> Bool {
  word = cell.cut(' ').0
  words.parse_kind(cell) is not none and word == word.upper_ascii()
}

// Quoted pieces that follow one another are in the same cell. A key may lack its outer quotes.
fn is_next_piece(cell: Str, line: Str) -> Bool {
  is_text = cell.get(0) is some('"' | '(') or cell.starts_with("v=DKIM1")
  is_text and cell.ends_with("\"") and line.starts_with("\"")
}

// The lines from here on that could be cells. Blank lines between them are passed over.
fn cells_in(lines: [Line], most: Int) -> List<Line> {
  claim every cell in result {
    any line in lines { line.last == cell.last }
  }

  var cells = List<Line>()
  for line in lines {
    text = line.text.trim()
    if text.has('\t') { break }
    if text.is_empty() { continue }
    if cells.last() is some(above) and is_next_piece(above.text, text) {
      cells[cells.size - 1] = Line { ..above, text: "{above.text}\n{text}", last: line.last }
    } else if cells.size == most {
      break
    } else {
      cells.push(Line { ..line, text })
    }
  }

  cells
}

const most_columns = 12

const data_bytes = ascii_set(`0123456789.@=*_"`)

fn is_data(cell: Line) -> Bool {
  columns.parse_heading(cell.text) == :unused and cell.text.bytes.find_in(data_bytes) is not none
}

// Whether what would start the first row is the last heading, as it is if that row has no name.
fn is_last_heading(cell: Str, first_heading: Str) -> Bool {
  if columns.parse_heading(cell) != :unused or columns.is_for_buttons(cell) {
    has_capitals = cell != cell.lower_ascii() or first_heading == first_heading.lower_ascii()
    return has_capitals and not words.is_known(cell)
  }

  slipping.is_capitalized(cell) and columns.parse_heading(first_heading) is :name | :ttl
}

// The headings run up to the first row, which is found by its type. If that row's type is unknown,
// or its value has a second line, they stop short at the first cell that can't be a heading.
fn header_in(lines: [Line]) -> Shape? {
  if columns.parse_heading(lines[0].text) == :unused { return none }
  cells = cells_in(lines, 2 * most_columns)
  headings = cells.map(cell => columns.parse_heading(cell.text))
  kind_at = try headings.find(:kind)
  name_at = try headings.find(:name)
  first_kind = try cells.find_where(cell => is_kind(cell.text))
  var first_row = first_kind - kind_at
  while name_at < kind_at
      and 0 <= first_row < first_kind
      and is_last_heading(cells[first_row].text, cells[0].text) {
    first_row += 1
  }

  size = min(first_row, cells.find_where(is_data) else first_row)
  if size <= 0 or not columns.has_essentials(headings[..size]) { return none }

  // A badge such as "Active" above a table would push its last heading into the first row.
  is_badge = headings[0] is :status | :enabled and headings[size] is not :unused | :enabled
  if is_badge { none } else { Shape { columns: headings[..size], kind_at, name_at } }
}

// An empty cell leaves no line, so a row may be shorter than its header. If that cell is a name
// before the type, the type comes early.
fn row_in(lines: [Line], shape: Shape) -> List<Line>? {
  if lines[0].text.is_blank() { return none }
  cells = cells_in(lines, shape.columns.size + shape.kind_at)
  kind_at = try cells[..min(shape.kind_at + 1, cells.size)].find_last_where(c => is_kind(c.text))
  is_name_first = shape.name_at < shape.kind_at
  if kind_at < shape.kind_at and not is_name_first { return none }

  // A spare button isn't a name.
  is_button = words.is_clutter(cells[0].text) and slipping.is_capitalized(cells[0].text)
  if is_button and is_name_first and kind_at == shape.kind_at { return none }

  var size = shape.columns.size - (shape.kind_at - kind_at)
  if cells[kind_at + 1..].find_where(cell => is_kind(cell.text)) is some(between) {
    next_kind = kind_at + 1 + between
    var end = next_kind - shape.kind_at
    while is_name_first
        and end < next_kind
        and (end <= kind_at or ends_row(cells, kind_at, end, shape)) {
      end += 1
    }

    size = min(size, end)
  }

  cells[..min(size, cells.size)]
}

// Whether the cell where the next row would start is this row's last, since that row has no name.
fn ends_row(cells: [Line], kind_at: Int, at: Int, shape: Shape) -> Bool {
  kind = words.parse_kind(cells[kind_at].text) else panic("that's the row's type")
  lead = shape.columns[0]
  if slipping.suits(cells[at].text, lead, kind)
      and not slipping.suits(cells[at + 1].text, lead, kind) {
    return false
  }

  // A blank line in the name's place shows it, unless the table has those anyway.
  blanks = blanks_above(cells, at + shape.name_at + 1)
  has_blank = blanks > blanks_above(cells, at + shape.name_at)
    and (kind_at < shape.kind_at or blanks > blanks_above(cells, shape.name_at + 1))
  rest = cells[kind_at + 1..at + 1].map(cell => cell.text)
  has_blank or slipping.spread(rest, shape.columns[shape.kind_at + 1..], kind) is not none
}

fn blanks_above(cells: [Line], at: Int) -> Int {
  if at < cells.size { cells[at].first - cells[at - 1].last - 1 } else { 0 }
}

fn numbered(pasted: [Str]) -> List<Line> {
  claim result.size == pasted.size
  claim every i, line in result {
    line.first == i + 1 and line.last == i + 1 and line.text == pasted[i]
  }

  List.filled_by(pasted.size, i => Line { text: pasted[i], first: i + 1, last: i + 1 })
}

pub fn unstack(paste: Str) -> List<Line> {
  claim run_to(result, paste.lines().size)
  claim every line in result { is_untouched(line, paste.lines()) }

  lines = numbered(paste.lines())
  var found = List<Line>(), shape: Shape? = none, at = 0
  while at < lines.size {
    invariant 0 <= at <= lines.size and run_to(found, at)

    var cells: List<Line>? = none
    if header_in(lines[at..]) is some(header) {
      shape = header
      cells = cells_in(lines[at..], header.columns.size)
    } else if shape is some(known) {
      cells = row_in(lines[at..], known)
    }

    line = if cells is some(row) { joined(lines[at], row) } else { lines[at] }
    at = line.last
    found.push(line)
  }

  found
}

fn joined(start: Line, cells: [Line]) -> Line {
  last = cells[cells.size - 1].last
  if last == start.last { return start }
  Line { ..start, text: cells.map(cell => cell.text).join("\t"), last, is_stacked: true }
}
