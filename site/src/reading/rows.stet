// A row of a paste, which may have been several lines, and what can be told of one at a glance.
import ./cells { Cells }
import ./columns { Header }
import ./csv_rows
import ./guessed_values
import ./guessing { Guess }

// Lines count from 1. `header` is that of the table that the row is in. A text record's row keeps
// each line break that isn't plainly a wrap, for breaks.stet to judge once the value has been
// found.
pub data Row {
  text: Text,
  first_line: Int,
  last_line: Int,
  header: Header? = none,
  is_stacked: Bool = false,
}

pub fn range_text(first_line: Int, last_line: Int) -> Text {
  if first_line == last_line { "{first_line}" } else { "{first_line}–{last_line}" }
}

pub fn Row.line_range(self) -> Text { range_text(@first_line, @last_line) }

pub spec fn Row.holds(self, line: Int) -> Bool { @first_line <= line <= @last_line }

// A row of one line is that line as it was pasted.
pub spec fn Row.is_from(self, pasted: [Str]) -> Bool {
  1 <= @first_line <= @last_line <= pasted.size
    and if @first_line == @last_line { @text == pasted[@first_line - 1] }
}

pub spec fn Row.is_pasted_as(self, lines: [Text], pasted: [Str]) -> Bool {
  1 <= @first_line <= @last_line <= pasted.size
    and lines.size == @last_line - @first_line + 1
    and every i, line in lines { line == pasted[@first_line - 1 + i] }
}

// A row's own text may have lost a comment or a line break, so these come from the paste.
pub fn Row.lines_in(self, pasted: [Str]) -> List<Text> {
  require 1 <= @first_line <= @last_line <= pasted.size
  claim @is_pasted_as(result, pasted)

  pasted[@first_line - 1..@last_line].map(line => Text(line))
}

pub fn Row.is_text(self) -> Bool {
  if @header?.cells_of(@text) is some(cells) { return cells.kind == :txt }
  csv_rows.is_text(@text) or guessing.guesses(@text).any(guess => guess.kind == :txt)
}

pub fn Row.likeliest_cells(self) -> Cells? {
  if @header?.cells_of(@text) is some(cells) { return cells }
  guess = try guesses_for(@text).first()
  guessed_values.cells_of(guess) catch _ { return none }
}

// A CSV row may start with a quote too.
pub fn is_piece(line: Str) -> Bool {
  line.trim().starts_with("\"") and csv_rows.split(line) is none
}

// Whether a row has a type where a record would, even if the rest of it is wrong. The "mx" in a
// piece such as "v=spf1 mx -all" isn't one.
pub fn starts_record(line: Str, header: Header?) -> Bool {
  if header?.cells_of(line) is not none { return true }
  if is_piece(line) { return false }
  not guessing.guesses(line).is_empty() or not guessing.guesses(commas_to_tabs(line)).is_empty()
}

pub fn starts_zone_file(line: Str) -> Bool {
  line.words().list().first() is some("$ORIGIN" | "$TTL")
}

pub fn guesses_for(line: Str) -> List<Guess> {
  guessing.guesses(line) + guessing.guesses(commas_to_tabs(line))
}

pub fn commas_to_tabs(line: Str) -> Text { columns.Divider.commas.split(line).join("\t") }
