// Gathers the lines of a paste into rows, since a long value may run over several.
import unicode
import ./columns { Header }
import ./guessing
import ./keys
import ./quotes
import ./stacks
import ./words

// Lines count from 1. `header` is the latest one above the row.
pub data Row { text: Text, first_line: Int, last_line: Int, header: Header? = none }

fn fits(line: Str, header: Header?) -> Bool {
  header is some(known) and known.cells_of(line) is not none
}

// Whether a row has a type where a record would, even if the rest of it is wrong.
fn starts_record(line: Str, header: Header?) -> Bool {
  fits(line, header)
    or not guessing.guesses(line, "@").is_empty()
    or not guessing.guesses(commas_to_tabs(line), "@").is_empty()
}

pub fn commas_to_tabs(line: Str) -> Text { columns.Divider.commas.split(line).join("\t") }

const rule_bytes = ascii_set("-=+|: ")

fn is_skipped(line: Str) -> Bool {
  text = unicode.trim(line)
  text.starts_with(";")
    or text.starts_with("#")
    or text.bytes.all(byte => rule_bytes.has(byte))
    or words.is_clutter(text)
}

const key_enders = ascii_set("; \t,|")
const labels = ["Priority:", "Weight:", "Port:", "Target:", "Destination:"]

// Gives the row's text with the line added, if the line goes on from it.
fn continued(row: Row, line: Str) -> Text? {
  if not starts_record(row.text, row.header) or starts_record(line, row.header) { return none }
  (so_far, next) = (row.text.trim_end(), line.trim())
  if words.is_clutter(next) and not next.is_empty() { return none }

  // A line break inside quotes is only where the screen ran out, so spaces beside it are kept.
  if quotes.has_open_quote(row.text) and opens_value(row.text, '"') { return row.text + line }
  if quotes.has_open_bracket(so_far) and opens_value(so_far, '(') {
    return "{quotes.without_comment(so_far)} {line}"
  }

  if so_far.ends_with("\"") and next.starts_with("\"") { return "{so_far} {next}" }
  if keys.goes_on(so_far, next.cut_in(key_enders).0) { return so_far + next }
  if labels.any(label => next.starts_with(label)) { return "{so_far} {next}" }
  none
}

// Text without quotes may have a stray quote or bracket in it, which opens nothing.
fn opens_value(row: Str, opener: Ascii) -> Bool {
  guess = guessing.guesses(row, "@").first() else return true
  front = guess.rest.cut(opener).0.trim().trim_suffix("(").trim()
  guess.kind != :txt or words.is_ttl(front)
}

// A zone file's comment may name its columns, but its rows don't keep to them.
fn header_of(line: Str, current: Header?) -> Header? {
  if line.trim().starts_with(";") or starts_record(line, current) { return none }
  columns.parse_header(line)
}

pub fn gather(paste: Str) -> List<Row> {
  var rows = List<Row>(), header: Header? = none
  for line in stacks.unstack(paste.trim_prefix("\u{FEFF}")) {
    if rows.last() is some(above)
        and above.last_line + 1 == line.first
        and continued(above, line.text) is some(text) {
      rows[rows.size - 1] = Row { ..above, text, last_line: line.last }
    } else if header_of(line.text, header) is some(found) {
      header = found
    } else if fits(line.text, header) or not is_skipped(line.text) {
      rows.push(Row { text: line.text, first_line: line.first, last_line: line.last, header })
    }
  }

  rows
}
