// A row of another paste may have as many cells as the header above it, and its type in the same
// place. This tells it by what would be read as its name or value, and by what would be dropped.
import ./cells { Cells }
import ./columns { Header }
import ./stacks
import ./words

// `first_line` is the table's first row, which shows what its columns hold, unless this is that
// row.
pub fn is_stranger(header: Header, line: Str, found: Cells, first_line: Str?) -> Bool {
  row = header.row_of(line) else panic("its cells were found")
  first = if first_line is some(above) { header.row_of(above) else [] } else { [] }
  if is_shifted(header, row, found) { return true }
  for at, cell in row {
    if not header.drops(row, at, found.kind) or words.is_known(cell) { continue }
    usual: Text? = first.get(at)
    may_be_comment = cell.starts_with(";") and not line.starts_with(cell)
    if may_be_comment or is_like(cell, usual) { continue }
    if columns.is_for_buttons(header.headings[at]) and has_data(cell) { return true }
    if at < header.place_of(:name) and may_be_name(usual, found) { return true }
    may_be_ttl = is_round_ttl(cell) and words.is_placeholder(found.ttl)
    may_be_priority = is_number_or_time(cell) and has_ttl_for_priority(found)
    if may_be_ttl or may_be_priority or may_be_value(cell, usual, found) { return true }
  }

  false
}

// Whether the cells that are read look more like those of the columns beside them.
fn is_shifted(header: Header, row: [Text], found: Cells) -> Bool {
  is_class =
    found.name == "IN" and not row.any(cell => not cell.is_empty() and words.is_clutter(cell))
  is_kind =
    row.any(cell => stacks.is_kind(cell)) and not stacks.is_kind(row[header.place_of(:kind)])
  is_class or is_kind or (is_number_or_time(found.ttl) and has_ttl_for_priority(found))
}

fn has_ttl_for_priority(found: Cells) -> Bool {
  (found.priority.to_int() else 0) >= 300
    and is_round_ttl(found.priority)
    and not is_round_ttl(found.ttl)
}

// Whether a dropped cell may be the name, since what's in the name's place doesn't look like one.
fn may_be_name(usual: Text?, found: Cells) -> Bool {
  is_free_text = usual is some(cell) and not is_number_or_time(cell) and not words.is_known(cell)
  found.name.lower_ascii() is "in" | ""
    or is_round_ttl(found.name)
    or (is_number_or_time(found.name) and not is_free_text)
}

// The same for the value.
fn may_be_value(cell: Str, usual: Text?, found: Cells) -> Bool {
  if words.is_known(found.value) { return usual is not none or has_data(cell) }
  if is_round_ttl(found.value) { return true }
  words.is_ttl(found.value) and (found.kind != :txt or cell.has('=') or cell.has('"'))
}

// With no row above to go by, a number is taken for an ID.
fn is_like(cell: Str, usual: Text?) -> Bool {
  above = usual else return is_number_or_time(cell)
  cell == above or (is_number_or_time(cell) and is_number_or_time(above))
}

fn is_number_or_time(cell: Str) -> Bool {
  cell.to_int() is not none or words.parse_ttl(cell) is not none
}

// TTLs are nearly always whole minutes, as most other numbers aren't.
pub fn is_round_ttl(cell: Str) -> Bool {
  words.parse_ttl(cell) is some(seconds) and seconds % 60 == 0
}

fn has_data(cell: Str) -> Bool { cell.bytes.any(byte => byte.is_digit() or byte is '=' | '"') }
