// A CSV cell may have line breaks in it. This puts such a text record's row back together, breaks
// and all, and leaves every other line as it is.
import ./columns { Divider }
import ./stacks { Line }
import ./words

// Gives none unless it's CSV, with enough cells for a name, a type and a value.
pub fn split(row: Str) -> List<Text>? {
  [Divider.commas, :semicolons]
    .map(divider => divider.split(row))
    .first_where(cells => cells.size >= 3)
}

pub fn is_text(row: Str) -> Bool {
  split(row) is some(cells) and cells.any(cell => words.parse_kind(cell) == :txt)
}

// A quote inside a cell is doubled, so only one that opens or closes a cell can be left over.
fn has_odd_quote(line: Line) -> Bool { line.text.count("\"") % 2 == 1 }

fn row_in(lines: [Line]) -> Line? {
  if not has_odd_quote(lines[0]) { return none }
  end = 1 + try lines[1..].find_where(has_odd_quote)
  text = lines[..end + 1].map(line => line.text).join("\n")
  if is_text(text) { Line { text, first: lines[0].first, last: lines[end].last } } else { none }
}

pub fn gather(lines: [Line]) -> List<Line> {
  var found = List<Line>()
  for at, line in lines {
    if found.last() is some(above) and line.first <= above.last { continue }
    found.push(row_in(lines[at..]) else line)
  }

  found
}
