// The rule for text on several lines, as README.md gives it. Nothing here runs: breaks.stet and
// keys.stet are proved to meet it.
import codec
import ../dns/quoting

const spaces = ascii_set(" \t\n\r\u{0c}")

pub spec fn is_key_text(text: [u8]) -> Bool {
  text.size > 0
    and every byte in text { byte is 'a'..='z' | 'A'..='Z' | '0'..='9' | '+' | '/' | '=' }
}

// How many digits an RSA key has in all, from the length at the start of its DER encoding.
pub spec fn rsa_size(key: [u8]) -> Int? {
  head = try codec.base64_decoded_across_lines(key[..min(key.size, 8)])
  if head.size < 3 or head[0] != 0x30 { return none }
  if head[1] == 0x81 { return (8 * (3 + head[2]) + 5) / 6 }
  if head[1] != 0x82 or head.size < 4 { return none }
  (8 * (4 + 256 * head[2] + head[3]) + 5) / 6
}

// A key has no more digits than it should, and nothing after them but the padding that fills it
// out.
pub spec fn fits(key: [u8], size: Int) -> Bool {
  key.size <= (size + 3) / 4 * 4
    and every at in 0..key.size { key[at] == '=' or (at < size and not key[..at].has('=')) }
}

// `before` ends inside what follows a p= tag, and `after` is more of that key, up to any semicolon.
pub spec fn is_inside_key(before: [u8], after: [u8]) -> Bool {
  more = after.cut(';').0.trim_end_chars(spaces)
  any at in 0..before.size - 1 {
    (tags, start) = (before[..at], before[at + 2..])
    size = if tags.contains("k=ed25519") { some(43) } else { rsa_size(start + more) }
    before[at] == 'p'
      and before[at + 1] == '='
      and (at == 0 or before[at - 1] is ';' | ' ' | '\t')
      and is_key_text(start)
      and is_key_text(more)
      and size is some(digits)
      and fits(start + more, digits)
  }
}

// A value without any brackets around its quoted pieces, or a bare key without the quotes at its
// breaks.
pub spec fn unwrapped(written: [u8]) -> [u8] {
  has_brackets = written.size >= 2 and written[0] == '(' and written[written.size - 1] == ')'
  inner = if has_brackets { written[1..written.size - 1].trim_chars(spaces) } else { written }
  if inner.starts_with("\"") { return inner }
  if written.starts_with("v=DKIM1") { written.replace("\"\n\"", "\n") } else { written }
}

// The quote that a line lacks, if the break above it fell inside a pair of them.
pub spec fn reopening(lines: [[u8]], at: Int) -> [u8] {
  if at <= 0 or at > lines.size { return [] }
  if quoting.is_whole(reopening(lines, at - 1) + lines[at - 1]) { [] } else { ['"'] }
}

// A line's quoted pieces, with their escapes read. A break ends a piece, even inside quotes.
pub spec fn quoted_pieces(lines: [[u8]], at: Int) -> [[u8]] {
  require 0 <= at < lines.size

  closed = reopening(lines, at) + lines[at] + reopening(lines, at + 1)
  if quoting.is_whole(closed) { quoting.pieces_in(closed).0 } else { [] }
}

// A line without quotes is one piece, unless it's a key that has kept those between its pieces.
pub spec fn bare_pieces(line: [u8], is_key: Bool) -> [[u8]] {
  pieces = if is_key { line.text_parts(`" "`) } else { [line] }
  pieces.filter(piece => piece.size > 0)
}

pub spec fn are_pieces_of(lines: [[[u8]]], value: [u8]) -> Bool {
  texts = value.parts('\n')
  lines.size == texts.size and every at, pieces in lines {
    pieces
      == if value.starts_with("\"") {
        quoted_pieces(texts, at)
      } else {
        bare_pieces(texts[at], value.starts_with("v=DKIM1"))
      }
  }
}

pub spec fn text_of(lines: [[[u8]]]) -> [u8] {
  lines.flat_map(pieces => pieces.flat_map(piece => piece))
}

// The break above this line follows a piece of exactly 255 bytes, or falls partway through a key.
pub spec fn goes_on(lines: [[[u8]]], at: Int) -> Bool {
  1 <= at < lines.size
    and lines[at - 1].last() is some(before)
    and lines[at].first() is some(after)
    and (before.size == 255 or is_inside_key(text_of(lines[..at]).utf8_lossy(), after.utf8_lossy()))
}

// Every break in a value is one of those.
pub spec fn is_one_value(written: [u8]) -> Bool {
  opaque

  any lines: List<List<List<u8>>> {
    are_pieces_of(lines, unwrapped(written)) and every at in 1..lines.size { goes_on(lines, at) }
  }
}
