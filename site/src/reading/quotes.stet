// Finds which parts of a row are inside quotes.

// Gives the position of each byte that's outside quotes, and whether a quote is left open.
fn scan(row: Str) -> (List<Int>, Bool) {
  var outside = List<Int>(), is_open = false, is_escaped = false
  for at, byte in row.bytes {
    if is_escaped {
      is_escaped = false
    } else if byte == '"' {
      is_open = not is_open
    } else if is_open {
      is_escaped = byte == '\\'
    } else {
      outside.push(at)
    }
  }

  (outside, is_open)
}

pub fn has_open_quote(row: Str) -> Bool { scan(row).1 }

pub fn has_open_bracket(row: Str) -> Bool {
  outside = scan(row).0
  outside.count(at => row[at] == '(') > outside.count(at => row[at] == ')')
}

// Cuts a row as a zone file would. comments.stet decides where that's the wrong way to read it.
pub fn without_comment(row: Str) -> Str {
  if not row.has(';') { return row }
  row[..scan(row).0.first_where(at => row[at] == ';') else row.size]
}

// Puts a space for each line break among the quoted pieces in a pair of round brackets.
pub fn join_bracketed(row: Str) -> Text {
  outside = scan(without_comment(row)).0
  open = outside.first_where(at => row[at] == '(') else return row
  close = outside.last_where(at => row[at] == ')' and at > open) else return row
  if not row[open + 1..].trim_start().starts_with("\"") { return row }
  row[..open] + split(row[open..close], '\n').join(" ") + row[close..]
}

// The spaces inside a pair of quotes don't divide words.
pub fn words(row: Str) -> List<Text> {
  if has_open_quote(row) { return row.words().list().map(word => Text(word)) }
  split_where(row, byte => byte.is_space()).filter(word => not word.is_empty())
}

// Divides a row at each bar that's outside quotes. An inch mark, as in 12", opens none.
pub fn split_at_bars(row: Str) -> List<Text> {
  var parts = List<Text>(), is_open = false
  for part in row.split('|') {
    if is_open {
      parts[parts.size - 1] += "|{part}"
      is_open = has_open_quote("\"{part}")
    } else {
      parts.push(part)
      is_inches = part.cut_last('"').0.bytes.last() is some('0'..='9')
      is_open = has_open_quote(part) and not is_inches
    }
  }

  parts
}

pub fn split(row: Str, divider: u8) -> List<Text> { split_where(row, byte => byte == divider) }

fn split_where(row: Str, divides: fn(u8) -> Bool) -> List<Text> {
  var parts = List<Text>(), start = 0
  for at in scan(row).0 {
    if not divides(row[at]) { continue }
    parts.push(row[start..at])
    start = at + 1
  }

  parts.push(row[start..])
  parts
}
