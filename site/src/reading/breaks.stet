// A panel may put each of a name's text values on a line of its own, or split one value over
// several lines, and the two look alike. So lines are only joined where the text shows that it
// goes on.
import ../dns/quoting
import ./keys
import ./quotes

// Gives a value on one line, or none if it could be several values.
pub fn rejoin(written: Str) -> Text? {
  inner = written.strip_prefix("(")?.strip_suffix(")")?.trim() else written
  is_quoted = inner.starts_with("\"")

  // Some panels drop a key's outer quotes, but keep those between its pieces.
  value = if is_quoted {
    Text(inner)
  } else if written.starts_with("v=DKIM1") {
    written.replace("\"\n\"", "\n")
  } else if written.contains("\"\n\"") {
    return none
  } else {
    Text(written)
  }

  lines = if is_quoted { quoted_lines(value) } else { bare_lines(value) }
  if is_one_value(lines) { value.replace("\n", "") } else { none }
}

// A line's pieces, with their escapes read.
type Pieces = List<List<u8>>

fn is_one_value(lines: [Pieces]) -> Bool {
  var so_far = List<u8>()
  for at in 1..lines.size {
    for piece in lines[at - 1] { so_far.extend(piece) }
    before = lines[at - 1].last() else return false
    after = lines[at].first() else return false
    is_full = before.size == quoting.max_piece_size
    if not is_full and not keys.goes_on(so_far.utf8_lossy(), after.utf8_lossy()) { return false }
  }

  true
}

// In a CSV cell, a break may fall inside a pair of quotes, and then it ends a piece too.
fn quoted_lines(value: Str) -> List<Pieces> {
  var lines = List<Pieces>(), reopening = ""
  for line in value.split('\n') {
    opened = reopening + line
    reopening = if quotes.has_open_quote(opened) { "\"" } else { "" }
    lines.push(quoting.pieces(opened + reopening) else [])
  }

  lines
}

fn bare_lines(value: Str) -> List<Pieces> {
  value.split('\n').list().map(line => {
    pieces = if value.starts_with("v=DKIM1") { line.split_text(`" "`) } else { [line] }
    pieces.filter(piece => not piece.is_empty()).map(piece => Text(piece).into_bytes())
  })
}
