// A zone file holds a text value as quoted pieces of at most 255 bytes, as in "v=spf1 " "-all".
// In a piece, \" and \\ are a quote and a backslash, and \195 is the byte 195.

pub const max_piece_size = 255

// Where a reader has got to. The digits are partway through an escape such as \195.
type Place = between | inside | backslash | one_digit(u8) | two_digits(u8) | broken

fn digit(byte: u8) -> u8? {
  if '0' <= byte <= '9' { byte - '0' } else { none }
}

// Gives the place after a byte, and the byte of the value that it completes, if any.
fn advance(place: Place, byte: u8) -> (Place, u8?) {
  match (place, digit(byte)) {
    (:between, _) if byte == '"' => (:inside, none)
    (:between, _) if byte == ' ' or byte == '\t' => (:between, none)
    (:inside, _) if byte == '"' => (:between, none)
    (:inside, _) if byte == '\\' => (:backslash, none)
    (:inside, _) | (:backslash, none) => (:inside, byte)
    (:backslash, some(first)) => (:one_digit(first), none)
    (:one_digit(first), some(second)) if first <= 2 => (:two_digits(first * 10 + second), none)
    (:two_digits(tens), some(last)) if Int(tens) * 10 + last <= 255 => (:inside, tens * 10 + last)
    else => (:broken, none)
  }
}

spec data Progress { place: Place, value: [u8], piece_size: Int, pieces_fit: Bool }

// What has been read once all of `written` has gone by.
spec fn progress(written: [u8]) -> Progress {
  byte = written.last()
    else return Progress { place: :between, value: [], piece_size: 0, pieces_fit: true }
  before = progress(written[..written.size - 1])
  (place, completed) = advance(before.place, byte)
  match completed {
    some(next) => Progress {
      place,
      value: before.value + [next],
      piece_size: before.piece_size + 1,
      pieces_fit: before.pieces_fit and before.piece_size < 255,
    }
    none => Progress {
      ..before,
      place,
      piece_size: if place == :between { 0 } else { before.piece_size },
    }
  }
}

// Joins the pieces, with nothing between them. It's none if a quote or an escape is unfinished, or
// if there's anything but spaces outside the quotes.
pub fn unquote(written: [u8]) -> List<u8>? {
  claim (result is not none) == (progress(written).place == :between)
  claim if result is some(value) { value == progress(written).value }

  var place = Place.between, value = List<u8>()
  for at, byte in written {
    invariant place == progress(written[..at]).place and value == progress(written[..at]).value

    (next, completed) = advance(place, byte)
    place = next
    if completed is some(found) { value.push(found) }
  }

  if place == :between { value } else { none }
}

// The pieces that have been closed once all of `written` has gone by, and the one that's still
// open.
pub spec fn pieces_in(written: [u8]) -> ([[u8]], [u8]) {
  claim result.0.flat_map(piece => piece) + result.1 == progress(written).value

  byte = written.last() else return ([], [])
  earlier = written[..written.size - 1]
  (closed, open) = pieces_in(earlier)
  place = progress(earlier).place
  if place == :inside and byte == '"' { return (closed + [open], []) }
  if advance(place, byte).1 is some(next) { (closed, open + [next]) } else { (closed, open) }
}

pub spec fn value_of(written: [u8]) -> [u8] { progress(written).value }

pub spec fn is_whole(written: [u8]) -> Bool { progress(written).place == :between }

// Reads what `unquote` does, but keeps the pieces apart.
pub fn pieces(written: [u8]) -> List<List<u8>>? {
  claim (result is not none) == is_whole(written)
  claim if result is some(found) { found == pieces_in(written).0 }

  var place = Place.between, found = List<List<u8>>(), piece = List<u8>()
  for at, byte in written {
    invariant place == progress(written[..at]).place
    invariant found == pieces_in(written[..at]).0 and piece == pieces_in(written[..at]).1

    (next, completed) = advance(place, byte)
    if completed is some(value_byte) { piece.push(value_byte) }
    if place == :inside and next == :between { found.push(replace(edit piece, [])) }
    place = next
  }

  if place == :between { found } else { none }
}

// Bytes outside printable ASCII are written as numbers, so a piece can end inside a character.
fn write_byte(edit written: Text, byte: u8) {
  spec before = progress(old written.bytes)
  proved require progress(written.bytes).place == :inside
  claim progress(written.bytes).place == :inside
  claim progress(written.bytes).value == before.value + [byte]
  claim progress(written.bytes).piece_size == before.piece_size + 1
  claim progress(written.bytes).pieces_fit == (before.pieces_fit and before.piece_size < 255)
  claim written.has('\n') == old written.has('\n')

  if byte == '"' or byte == '\\' {
    written.push('\\')
    written.push(byte)
  } else if ' ' <= byte <= '~' {
    written.push(byte)
  } else {
    written.push('\\')
    written.push('0' + byte / 100)
    written.push('0' + byte / 10 % 10)
    written.push('0' + byte % 10)
  }
}

// These quoted pieces read back as the value, none is too long, and they're all on one line.
pub spec fn spells(written: [u8], value: [u8]) -> Bool {
  read_back = progress(written)
  read_back.place == :between
    and read_back.value == value
    and read_back.pieces_fit
    and not written.has('\n')
}

pub fn quote(value: [u8]) -> Text {
  // The value comes back byte for byte, and no piece is too long for a name server.
  claim unquote(result.bytes) is some(read_back) and read_back == value
  claim spells(result.bytes, value)

  var written = "", piece_size = 0
  written.push('"')
  for at, byte in value {
    spec so_far = progress(written.bytes)

    invariant so_far.place == :inside and so_far.value == value[..at] and so_far.pieces_fit
    invariant so_far.piece_size == piece_size and 0 <= piece_size <= max_piece_size
    invariant not written.has('\n')

    if piece_size == max_piece_size {
      written.push('"')
      written.push(' ')
      written.push('"')
      piece_size = 0
    }

    write_byte(edit written, byte)
    piece_size += 1
  }

  written.push('"')
  written
}
