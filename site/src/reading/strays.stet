// In a table that's copied a cell to a line, a value's second line looks like the next cell. If
// that column isn't read, as with Actions, the line would be lost without a word.
import ./cells { Cells }
import ./stacks
import ./words { Kind }

const separators = ascii_set(" \t\n()")

fn words_in(text: Str) -> List<Text> {
  text.split_in(separators).filter(word => not word.is_empty()).map(word => Text(word))
}

// The words of a cell that could be part of a value. Text can be anything, and every other kind of
// value has a digit or a dot in it. A line with a type among its words may be a whole row.
fn telling_words(cell: Str, kind: Kind) -> List<Text> {
  if stacks.is_kind(cell) or words.is_known(cell) { return [] }
  parts = words_in(cell.replace(",", " "))
  is_row = parts.size >= 3 and parts.any(word => word != "A" and stacks.is_kind(word))
  words_in(cell).filter(word => {
    kind == :txt or is_row or word.bytes.any(b => b.is_digit() or b == '.')
  })
}

fn words_read(cells: Cells) -> List<Text> {
  numbers = if cells.kind is :mx | :srv {
    "{cells.priority} {cells.weight} {cells.port}"
  } else {
    ""
  }

  words_in("{cells.name} {cells.value} {cells.ttl} {numbers}")
}

// Whether each telling word of a row was read, as often as it was pasted.
pub fn is_all_read(row: Str, cells: Cells) -> Bool {
  pasted = row.split('\t').list().flat_map(cell => telling_words(cell, cells.kind))
  were_read = words_read(cells)
  pasted.all(word => pasted.count(w => w == word) <= were_read.count(w => w == word))
}
