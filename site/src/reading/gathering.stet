// Gathers the lines of a paste into rows, since a long value may run over several.
import ./columns { Header }
import ./comments
import ./csv_rows
import ./lines { Line }
import ./rows { Row }
import ./skipping { Reason, Skipped }
import ./wrapping

fn header_of(line: Str, current: Header?) -> Header? {
  if rows.starts_record(line, current) { none } else { columns.parse_header(line) }
}

fn is_in_table(line: Line, header: Header?) -> Bool {
  line.last > line.first or (header is some(known) and comments.may_be_table_row(line.text, known))
}

// Text without quotes may wrap just before a ";", a "#" or a last "=".
fn may_end_text(line: Line, reason: Reason, gathered: [Row]) -> Bool {
  above = gathered.last() else return false
  if reason is not :comment | :ruler or above.last_line + 1 != line.first { return false }
  cells = above.likeliest_cells() else return false
  cells.kind == :txt
    and not cells.value.ends_with("\"")
    and above.text.trim_end().ends_with(cells.value)
}

// What became of a paste's lines, up to the one numbered `end`.
pub type Gathered {
  pub readonly rows: List<Row> = [],
  pub readonly skipped: List<Skipped> = [],
  pub readonly end: Int = 0,
}
  claim @end >= 0
  // Each is in just one row, or was skipped just once.
  claim every line: Int {
    @rows.count(row => row.holds(line)) + @skipped.count(skipped => skipped.holds(line))
      == if 1 <= line <= @end { 1 } else { 0 }
  }

fn Gathered.add_row(edit self, row: Row) {
  proved require @end + 1 == row.first_line <= row.last_line
  claim @rows == old @rows + [row] and @skipped == old @skipped and @end == row.last_line

  @rows.push(row)
  @end = row.last_line
}

fn Gathered.skip(edit self, skipped: Skipped) {
  proved require @end + 1 == skipped.first_line <= skipped.last_line
  claim @rows == old @rows and @skipped == old @skipped + [skipped] and @end == skipped.last_line

  @skipped.push(skipped)
  @end = skipped.last_line
}

fn Gathered.lengthen_last_row(edit self, row: Row) {
  proved require @rows.last() is some(above)
    and above.first_line == row.first_line <= above.last_line <= row.last_line
    and above.last_line == @end
  claim @rows == old @rows[..old @rows.size - 1] + [row]
  claim @skipped == old @skipped and @end == row.last_line

  _ = @rows.pop()
  @rows.push(row)
  @end = row.last_line
}

pub fn gather(paste: Str) -> Gathered {
  claim result.end == paste.lines().size
  claim every row in result.rows { row.is_from(paste.lines()) }
  claim every skipped in result.skipped { skipping.is_fair(skipped, paste.lines()) }

  var found = Gathered {}, header: Header? = none
  lines = csv_rows.gather(paste)
  for at, line in lines {
    invariant found.end == if at == 0 { 0 } else { lines[at - 1].last }
    invariant every row in found.rows { row.is_from(paste.lines()) }

    (first_line, last_line) = (line.first, line.last)
    if rows.starts_zone_file(line.text) { header = none }
    if found.rows.last() is some(above)
        and above.last_line + 1 == first_line
        and wrapping.continued(above, lines[at..]) is some(text) {
      found.lengthen_last_row(Row { ..above, text, last_line })
    } else if header_of(line.text, header) is some(next) {
      header = next
      found.skip(Skipped { first_line, last_line, reason: :header })
    } else if skipping.reason_for(line.text) is some(reason)
        and not is_in_table(line, header)
        and not may_end_text(line, reason, found.rows) {
      found.skip(Skipped { first_line, last_line, reason })
    } else {
      is_stacked = line.is_stacked
      found.add_row(Row { text: line.text, first_line, last_line, header: copy header, is_stacked })
    }
  }

  found
}
