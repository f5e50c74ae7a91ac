// Recognizes a panel's header row, and reads the rows below it by its columns.
import csv
import unicode
import ./cells { Cells }
import ./comments
import ./quotes
import ./words { Kind }

pub type Column = name | kind | value | ttl | priority | weight | port | status | enabled | unused

pub table column_for(heading: Str) -> Column {
  "name" or "host" or "hostname" or "host name" or "record name" or "subdomain" => :name
  "type" or "record type" => :kind
  "value" or "data" or "content" or "record" or "answer" or "record value" => :value
  "points to" or "target" or "destination" or "mail server" or "ip address" => :value
  "ttl" or "time to live" => :ttl
  "priority" or "prio" or "pref" or "preference" => :priority
  "weight"                => :weight
  "port"                  => :port
  "status" or "state"     => :status
  "enabled" or "active"   => :enabled
  else                    => :unused
}

// Whether a cell says that its record is switched on, if it says either way.
table is_on(column: Column, cell: Str) -> Bool? {
  :status  | "disabled" or "inactive" or "paused" or "off" => false
  :status  | "enabled" or "active" or "on" => true
  :enabled | "no"                          => false
  :enabled | "yes"                         => true
  _        | _                             => none
}

pub fn is_for_buttons(heading: Str) -> Bool { heading.lower_ascii() is "action" | "actions" }

pub fn is_about_proxy(heading: Str) -> Bool { heading.lower_ascii().contains("prox") }

// Only the start of a heading counts, as in "TTL (seconds)" or "Value/Route traffic to".
pub fn parse_heading(heading: Str) -> Column {
  column = column_for(heading.cut('(').0.cut('/').0.trim().lower_ascii())
  if column is :status | :enabled and is_about_proxy(heading) { :unused } else { column }
}

pub type Divider = tabs | commas | semicolons | bars | gaps | spaces

// `gaps` are runs of two or more spaces.
pub fn Divider.split(self, line: Str) -> List<Text> {
  parts = match self {
    :tabs => line.split('\t').list().map(cell => unescape_spreadsheet(cell))
    :commas => split_csv(line, ',')
    :semicolons => split_csv(line, ';')
    :bars => quotes.split_at_bars(line.trim().trim_prefix("|").trim_suffix("|"))
    :gaps => line.split_text("  ").filter(cell => not cell.is_blank()).map(cell => Text(cell))
    :spaces => line.words().list().map(word => Text(word))
  }

  parts.map(cell => trimmed(cell))
}

const blanks = ascii_set(" \t")

// A line break is kept even at the edge of a cell, since it has to be judged.
fn trimmed(cell: Str) -> Text {
  if cell.has('\n') { cell.trim_chars(blanks) } else { unicode.trim(cell) }
}

pub fn split_csv(line: Str, separator: csv.Separator) -> List<Text> {
  rows = csv.rows(line, separator) catch _ { return [] }
  if rows[..] is [row] { row } else { [] }
}

// A spreadsheet may copy a cell that has quotes in it inside another pair, with each one doubled.
fn unescape_spreadsheet(cell: Str) -> Text {
  if cell.starts_with(`"""`) and split_csv(cell, '\t')[..] is [inner] { inner } else { cell }
}

pub data Header { divider: Divider, headings: List<Text>, columns: List<Column> }

// The columns of a table that was copied a cell to a line, and which have the type and the name.
pub data Shape { columns: List<Column>, kind_at: Int, name_at: Int }

pub fn Shape.is_name_first(self) -> Bool { @name_at < @kind_at }

pub fn has_essentials(columns: [Column]) -> Bool {
  columns.has(:kind) and columns.has(:name) and columns.has(:value)
}

pub fn parse_header(line: Str) -> Header? {
  for divider in Divider.all {
    headings = divider.split(line)
    columns = headings.map(heading => parse_heading(heading))
    if has_essentials(columns) and not comments.hides_header(line, divider) {
      // One space may divide headings, but it can't divide cells, which have spaces in them.
      return Header { divider: if divider == :spaces { :gaps } else { divider }, headings, columns }
    }
  }

  none
}

// Gives none for a row that doesn't line up with the header, as when it's from another panel.
pub fn Header.cells_of(self, line: Str) -> Cells? { @cells_in(try @row_of(line)) }

pub fn Header.cells_in(self, row: [Text]) -> Cells? {
  found = Cells {
    kind: try words.parse_kind(@cell(row, :kind)),
    name: @cell(row, :name),
    value: @cell(row, :value),
    ttl: @with_unit(@cell(row, :ttl)),
    priority: @cell(row, :priority),
    weight: @cell(row, :weight),
    port: @cell(row, :port),
  }

  priority_fits =
    found.kind is :mx | :srv or words.is_placeholder(found.priority) or found.priority == "0"
  if priority_fits and words.is_ttl(found.ttl) { found } else { none }
}

// A plain number counts the unit that its heading gives, as in "TTL (minutes)".
fn Header.with_unit(self, ttl: Str) -> Text {
  if ttl.to_int() is none { return ttl }
  heading = @headings[@columns.find(:ttl) else panic("that cell has a column")]
  bracketed = heading.lower_ascii().cut('(').1?.trim_suffix(")") else return ttl
  unit = bracketed.words().list().first_where(word => words.seconds_in(word) is not none)
  if unit is some(word) { "{ttl} {word}" } else { ttl }
}

// Text may have a gap in it, and then its other part fills a column that isn't read.
pub fn Header.may_divide_text(self, line: Str, found: Cells) -> Bool {
  if @divider != :gaps or found.kind != :txt { return false }
  for at, cell in @row_of(line) else [] {
    is_read = @columns[at] is :name | :kind | :ttl or cell == found.value
    if is_read or words.is_known(cell) { continue }
    if cell.has('"') or not found.value.starts_with("\"") { return true }
  }

  false
}

// Where an empty cell leaves no trace, the others slip, and a status may be under any heading.
// Under a name's, a value's or a proxy's, the word is only doubted if the row has no status in its
// place.
pub fn Header.is_switched_off(self, line: Str, is_stacked: Bool) -> Bool {
  for at, column in @columns {
    if column is not :status | :enabled { continue }
    pasted = @divider.split(line)
    row = (@lined_up(pasted) else pasted).map(cell => cell.lower_ascii())
    own = row.get(at) else ""
    if is_on(column, own) == false { return true }

    may_lack_cell = row.size < @columns.size or words.is_clutter(row[row.size - 1])
    may_slip = (is_stacked or @divider == :gaps) and may_lack_cell
    if not may_slip and @cells_of(line) is not none { continue }
    has_status = is_on(column, own) == true or not (words.is_known(own) or words.is_ttl(own))
    for i, cell in row {
      is_explained =
        @columns.get(i) is some(:name | :value) or is_about_proxy(@headings.get(i) else "")
      if is_on(column, cell) == false and not (has_status and is_explained) { return true }
    }
  }

  false
}

// Whether a row has a type in its column, even if the rest of it is wrong.
pub fn Header.has_kind_in_column(self, line: Str) -> Bool {
  at = @columns.find(:kind) else return false
  @divider.split(line).get(at) is some(cell) and words.parse_kind(cell) is not none
}

pub fn Header.place_of(self, column: Column) -> Int {
  @columns.find(column) else panic("that's one of the essentials")
}

// Whether a row's cell has no part in its record.
pub fn Header.drops(self, row: [Text], at: Int, kind: Kind) -> Bool {
  match @columns[at] {
    :unused | :status | :enabled => true
    :weight | :port if kind is not :mx | :srv => true
    column => row[at] != @cell(row, column)
  }
}

pub fn Header.row_of(self, line: Str) -> List<Text>? { @lined_up(@divider.split(line)) }

// A row may have a checkbox before its first column, and buttons after its last.
fn Header.lined_up(self, take row: List<Text>) -> List<Text>? {
  while row.size > @columns.size and words.is_clutter(row[row.size - 1]) { _ = row.pop() }
  while row.size > @columns.size and row[0].is_empty() { _ = row.remove(0) }

  // Gaps can't show an empty cell, so a short row gives no way to tell which one it lacks.
  is_short = @divider == :gaps and row.size < @columns.size
  if is_short or row.size > @columns.size { none } else { row }
}

// Where two columns mean the same, as "Mail server" and "Value" do, the one that's filled is used.
fn Header.cell(self, row: [Text], wanted: Column) -> Text {
  for at, cell in row {
    if @columns[at] == wanted and not cell.is_empty() { return cell }
  }

  ""
}
