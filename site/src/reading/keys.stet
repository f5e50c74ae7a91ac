// A DKIM key is the long text that panels most often wrap or cut short. Its first bytes give its
// length, so there's no need to guess whether the next line belongs to it.
import codec
import ./joining

const base64 = ascii_set_where(c => c is 'a'..='z' | 'A'..='Z' | '0'..='9' | '+' | '/' | '=')

fn is_key_text(text: Str) -> Bool {
  claim result == joining.is_key_text(text)

  not text.is_empty() and text.bytes.all(byte => base64.has(byte))
}

// An RSA key starts with the byte 0x30, then 0x81 or 0x82, and then a length in one or two bytes.
fn full_size(key: Str) -> Int? {
  claim if joining.is_key_text(key) { result == joining.rsa_size(key) }

  head = try codec.from_base64(key.first_bytes(8))
  byte_count = match head[..] {
    [0x30, 0x81, size, ..] => 3 + Int(size)
    [0x30, 0x82, high, low, ..] => 4 + Int(high) * 256 + low
    else => return none
  }

  (byte_count * 4).ceil_div(3)
}

// Whether a text ends partway through a key.
pub fn is_unfinished(text: Str) -> Bool {
  for tag in ["; p=", ";p=", "\tp=", " p="] {
    (_, some(key)) = text.cut_last_text(tag) else continue
    if is_key_text(key) and full_size(key) is some(size) { return key.size < size }
  }

  false
}

// Whether text starts with just this tag. That's stricter than `is_key`, and it's what a key that
// has lost its outer quotes needs, to be joined across a line break between its pieces.
pub fn starts_with_version(text: Str) -> Bool { text.starts_with("v=DKIM1") }

const seam_bytes = ascii_set("\"\\,() \t")

// Whether text is a key's record, however it has been cut into pieces. Here v=DKIM1 is optional,
// and may be in any letter case.
pub fn is_key(text: Str) -> Bool {
  tags = text.split_in(seam_bytes).join("").split(';').list().map(tag => Text(tag))
  if tags[0].lower_ascii().starts_with("v=dkim1") { return true }
  if not tags.all(tag => tag.is_empty() or tag.get(1) is some('=')) { return false }
  key = tags.filter_map(tag => tag.strip_prefix("p=").map(rest => Text(rest))).first()
    else return false
  tags.has("k=rsa") or tags.has("k=ed25519") or (is_key_text(key) and full_size(key) is not none)
}

// Takes out the quotes where a key's pieces meet. Gives none if any others are left, except in n=,
// which is a note for people.
pub fn without_seams(text: Str) -> Text? {
  parts = text.split('"').list()
  var joined = Text(parts[0]), at = 1
  while at < parts.size {
    is_seam = parts[at].is_blank() and at + 1 < parts.size
    joined += if is_seam { Text(parts[at + 1]) } else { "\"{parts[at]}" }
    at += if is_seam { 2 } else { 1 }
  }

  has_stray = joined.split(';').list().any(tag => tag.has('"') and not tag.trim().starts_with("n="))
  if has_stray { none } else { joined }
}

const padding = ascii_set("=")

// An Ed25519 key doesn't give its length, since it's always 32 bytes.
const ed25519_size = 43

// Whether a key begins in `before`, and `after` is more of it, up to any semicolon.
pub fn goes_on(before: Str, after: Str) -> Bool {
  claim if result { joining.is_inside_key(before, after) }

  (tags, some(start)) = before.cut_last_text("p=") else return false
  is_tag = tags.bytes.last() is none | some(';' | ' ' | '\t')
  more = after.cut(';').0.trim_end()
  if not is_tag or not is_key_text(start) or not is_key_text(more) { return false }

  key = start + more
  size = if tags.contains("k=ed25519") { ed25519_size } else { full_size(key) else return false }
  digits = key.trim_end_chars(padding)
  not digits.has('=') and digits.size <= size and key.size <= size.ceil_div(4) * 4
}
