// A panel may put each of a name's text values on a line of its own, or split one value over
// several lines, and the two look alike. So lines are only joined where the text shows that it
// goes on.
import ../dns/quoting
import ./joining
import ./keys

// Gives a value on one line, or none if it could be several values.
pub fn rejoin(written: Str) -> Text? {
  claim if result is not none { joining.is_one_value(written) }

  // Nothing but the breaks is taken out.
  claim if result is some(text) { text == joining.unwrapped(written).replace("\n", "") }

  value = try unwrap(written)
  lines = if value.starts_with("\"") { quoted_lines(value) } else { bare_lines(value) }
  if is_one_value(lines) { value.replace("\n", "") } else { none }
}

// Gives none for other text that has quotes at a break, but none at its start.
fn unwrap(written: Str) -> Text? {
  claim if result is some(value) { value == joining.unwrapped(written) }
  claim result is not none or written.contains("\"\n\"")

  inner = written.strip_prefix("(")?.strip_suffix(")")?.trim() else written
  if inner.starts_with("\"") { return Text(inner) }

  // Some panels drop a key's outer quotes, but keep those between its pieces.
  if keys.starts_with_version(written) { return written.replace("\"\n\"", "\n") }
  if written.contains("\"\n\"") { none } else { Text(written) }
}

// A line's pieces, with their escapes read.
type Pieces = List<List<u8>>

fn is_one_value(lines: [Pieces]) -> Bool {
  claim if result {
    every at in 1..lines.size { joining.goes_on(lines, at) }
  }

  // A value whose lines all end in full pieces is never refused.
  claim result
    or any at in 1..lines.size { lines[at - 1].last()?.size != 255 or lines[at].size == 0 }

  var so_far = List<u8>()
  for at in 1..lines.size {
    invariant at > lines.size or so_far == joining.text_of(lines[..at - 1])

    for piece in lines[at - 1] { so_far.extend(piece) }
    before = lines[at - 1].last() else return false
    after = lines[at].first() else return false
    is_full = before.size == quoting.max_piece_size
    if not is_full and not keys.goes_on(so_far.utf8_lossy(), after.utf8_lossy()) { return false }
  }

  true
}

// In a CSV cell, a break may fall inside a pair of quotes, and then it ends a piece too.
fn quoted_lines(value: Str) -> List<Pieces> {
  spec all = value.bytes.parts('\n')
  claim result.size == all.size
  claim every at, pieces in result { pieces == joining.quoted_pieces(all, at) }

  var lines = List<Pieces>(), reopening = ""
  texts = value.split('\n').list()
  for at, line in texts {
    invariant lines.size == at and reopening == joining.reopening(all, at)

    opened = reopening + line
    reopening = if quoting.pieces(opened) is none { "\"" } else { "" }
    lines.push(quoting.pieces(opened + reopening) else [])
  }

  lines
}

fn bare_lines(value: Str) -> List<Pieces> {
  spec all = value.bytes.parts('\n')
  claim result.size == all.size
  claim every at, pieces in result {
    pieces == joining.bare_pieces(all[at], value.starts_with("v=DKIM1"))
  }

  value.split('\n').list().map(line => bare_pieces(line, keys.starts_with_version(value)))
}

fn bare_pieces(line: Str, has_version: Bool) -> Pieces {
  claim result == joining.bare_pieces(line, has_version)

  pieces = if has_version { line.split_text(`" "`) } else { [line] }
  pieces.filter(piece => not piece.is_empty()).map(piece => Text(piece).into_bytes())
}
