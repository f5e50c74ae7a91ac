// An empty cell leaves no trace where gaps divide the columns, or in a table that's copied a cell
// to a line. The other cells then slip, and can only be placed by how they look. This places them,
// and naming.stet judges the row that comes of it.
import ./cells { Cells }
import ./columns { Column, Header, Shape }
import ./lines { Line }
import ./words { Kind }

// A button, a status or a heading, such as "Modify". Panels show names in lower case.
pub fn is_capitalized(cell: Str) -> Bool {
  cell.get(0) is some('A'..='Z')
    and cell != cell.upper_ascii()
    and cell.bytes.all(byte => byte is 'a'..='z' | 'A'..='Z' | ' ')
}

fn suits(cell: Str, column: Column, kind: Kind) -> Bool {
  is_integer = cell.to_int() is not none
  match column {
    :name => false
    :kind => words.parse_kind(cell) == kind
    :value => true
    :ttl => words.is_ttl(cell)
    :priority | :weight | :port => words.is_placeholder(cell) or (is_integer and kind is :mx | :srv)
    :status | :enabled => words.is_known(cell) or is_capitalized(cell)
    :unused => words.is_known(cell) or is_capitalized(cell) or is_integer
  }
}

// Puts each cell in the next column that it suits, and none in the name's.
fn spread(row: [Text], all: [Column], kind: Kind) -> List<Text>? {
  var placed = List<Text>(), at = 0
  for column in all {
    if at < row.size and suits(row[at], column, kind) {
      placed.push(row[at])
      at += 1
    } else {
      placed.push("")
    }
  }

  if at == row.size { placed } else { none }
}

// A row's cells, if they make a whole record under the header without a name.
pub fn without_name(header: Header, line: Str) -> Cells? {
  var row = header.divider.split(line).filter(cell => not cell.is_empty())
  while header.columns.last() != :unused and row.last() is some(last) and words.is_clutter(last) {
    _ = row.pop()
  }

  kind = try row.filter_map(cell => words.parse_kind(cell)).first()
  found = try header.cells_in(try spread(row, header.columns, kind))
  if found.is_well_formed() { found } else { none }
}

// What follows is for a table that's copied a cell to a line. Its rows are found by their types, so
// one that has no name before its type starts later than it seems to.

// `first_kind` is the first row's type among the cells, and the other two are columns.
pub fn first_row_start(cells: [Line], first_kind: Int, kind_at: Int, name_at: Int) -> Int {
  var start = first_kind - kind_at
  while name_at < kind_at
      and 0 <= start < first_kind
      and is_last_heading(cells[start].text, cells[0].text) {
    start += 1
  }

  start
}

// Whether what would start the first row is the last heading, as it is if that row has no name.
fn is_last_heading(cell: Str, first_heading: Str) -> Bool {
  if columns.parse_heading(cell) != :unused or columns.is_for_buttons(cell) {
    has_capitals = cell != cell.lower_ascii() or first_heading == first_heading.lower_ascii()
    return has_capitals and not words.is_known(cell)
  }

  is_capitalized(cell) and columns.parse_heading(first_heading) is :name | :ttl
}

// The cells start with a row whose type is at `kind_at`, and the next row's is at `next_kind`.
pub fn next_row_start(cells: [Line], kind_at: Int, next_kind: Int, shape: Shape) -> Int {
  var start = next_kind - shape.kind_at
  while shape.is_name_first()
      and start < next_kind
      and (start <= kind_at or ends_row(cells, kind_at, start, shape)) {
    start += 1
  }

  start
}

// Whether the cell where the next row would start is this row's last, since that row has no name.
fn ends_row(cells: [Line], kind_at: Int, at: Int, shape: Shape) -> Bool {
  kind = words.parse_kind(cells[kind_at].text) else panic("that's the row's type")
  lead = shape.columns[0]
  if suits(cells[at].text, lead, kind) and not suits(cells[at + 1].text, lead, kind) {
    return false
  }

  // A blank line in the name's place shows it, unless the table has those anyway.
  blanks = blanks_above(cells, at + shape.name_at + 1)
  has_blank = blanks > blanks_above(cells, at + shape.name_at)
    and (kind_at < shape.kind_at or blanks > blanks_above(cells, shape.name_at + 1))
  rest = cells[kind_at + 1..at + 1].map(cell => cell.text)
  has_blank or spread(rest, shape.columns[shape.kind_at + 1..], kind) is not none
}

fn blanks_above(cells: [Line], at: Int) -> Int {
  if at < cells.size { cells[at].first - cells[at - 1].last - 1 } else { 0 }
}
