// An empty cell leaves no trace where gaps divide the columns, or in a table that's copied a cell
// to a line. The other cells then slip, and can only be placed by how they look.
import ./cells { Cells }
import ./columns { Column, Header }
import ./words { Kind }

// A button, a status or a heading, such as "Modify". Panels show names in lower case.
pub fn is_capitalized(cell: Str) -> Bool {
  cell.get(0) is some('A'..='Z')
    and cell != cell.upper_ascii()
    and cell.bytes.all(byte => byte is 'a'..='z' | 'A'..='Z' | ' ')
}

pub fn suits(cell: Str, column: Column, kind: Kind) -> Bool {
  is_number = cell.to_int() is not none
  match column {
    :name => false
    :kind => words.parse_kind(cell) == kind
    :value => true
    :ttl => words.is_ttl(cell)
    :priority | :weight | :port => words.is_placeholder(cell) or (is_number and kind is :mx | :srv)
    :status | :enabled => words.is_known(cell) or is_capitalized(cell)
    :unused => words.is_known(cell) or is_capitalized(cell) or is_number
  }
}

// Puts each cell in the next column that it suits, and none in the name's.
pub fn spread(row: [Text], all: [Column], kind: Kind) -> List<Text>? {
  var placed = List<Text>(), at = 0
  for column in all {
    if at < row.size and suits(row[at], column, kind) {
      placed.push(row[at])
      at += 1
    } else {
      placed.push("")
    }
  }

  if at == row.size { placed } else { none }
}

// A row's cells, if they make a whole record under the header without a name.
pub fn without_name(header: Header, line: Str) -> Cells? {
  var row = header.divider.split(line).filter(cell => not cell.is_empty())
  while header.columns.last() != :unused and row.last() is some(last) and words.is_clutter(last) {
    _ = row.pop()
  }

  kind = try row.filter_map(cell => words.parse_kind(cell)).first()
  found = try header.cells_in(try spread(row, header.columns, kind))
  if found.is_well_formed() { found } else { none }
}
