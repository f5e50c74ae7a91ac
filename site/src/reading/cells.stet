// Turns the cells of one row into a record.
import addr
import ../dns/names { Name, Origin }
import ../dns/quoting
import ../dns/records { Record, Value }
import ./breaks
import ./columns { Column }
import ./joining
import ./keys
import ./quotes
import ./words { Kind }

// A row's cells, as they were written. A cell that the row lacks is empty.
pub data Cells {
  kind: Kind,
  name: Text,
  value: Text,
  ttl: Text = "",
  priority: Text = "",
  weight: Text = "",
  port: Text = "",
}

pub table Trouble | reason: Str {
  not_a_record    | "This doesn't look like a record."
  switched_off    | "The panel has this record switched off, so it isn't live. Leave it out, or switch it on and copy it again."
  other_columns   | "It doesn't seem to fit the header above it. Put its own header above it, or an $ORIGIN line if it's a zone file's. If a cell is only a note, delete it."
  bad_name        | "Its name isn't a valid domain name."
  no_name         | "It's indented, so it has the name of the row above, which can't be read. Put its name in front."
  unclear_name    | "It's unclear whether its name is empty, or whose it is. If it's the domain's own, type @ as its name. Otherwise write its name in full."
  other_domain    | "Its name belongs to a different domain."
  bad_ttl         | "Its TTL isn't a length of time."
  bad_address     | "An A record needs an IPv4 address, and an AAAA record an IPv6 one."
  bad_target      | "What it points at isn't a valid host name."
  unclear_target  | "What it points at could be an outside host, or a name in the paste."
  bad_mail        | "An MX record needs a priority and a host."
  unclear_numbers | "It's unclear which number is the priority, and which is the TTL. Paste the header row."
  bad_service     | "An SRV record needs a name like _imaps._tcp, a priority, a weight, a port and a host. Any labels have to be those words."
  incomplete      | "Its value isn't complete, as a zone file would need it."
  no_value        | "It has no value."
  bad_quotes      | "Its quotes or backslashes don't add up, so the text can't be trusted."
  stray_quote     | "A quote mark has no partner, so it's unclear where its cell ends. Delete the mark if it's in a note. Text that has one has to be in quotes, with the mark escaped."
  unclear_note    | "It lacks a cell, so it's unclear which part is its note. Delete the note, or type a dash in each empty cell."
  curly_quotes    | "Its quotes are curly, so a word processor has changed the text."
  cut_short       | "The panel cut this value short. Copy it from the record's edit form."
  unclear_end     | "It's unclear where the text starts or ends. Put it in quotes, or paste the header row."
  one_or_several  | "This could be one value or several. Use a row for each value, or put the pieces of one value on one line."
  stray_line      | "This could be one value or several. Use a row for each value, or put the pieces of one value on one line. If a line is only a note, delete it."
}

fn is_cut_short(text: Str) -> Bool { text.ends_with("…") or text.ends_with("...") }

// Mail's settings never have a row of dots, so even inside quotes, those stand for a missing part.
fn is_shortened_setting(text: Str) -> Bool {
  ["v=DKIM1", "v=spf1", "v=DMARC1"].any(start => text.starts_with(start))
    and (text.contains("…") or text.contains("..."))
}

pub fn Cells.record(self, origin: Origin, domain: Str) -> Record fails Trouble {
  claim if succeeds and @kind == :txt { result.value == :text(parse_text(@value)) }
  claim if succeeds and result.value is :text(_) and @value.has('\n') {
    joining.is_one_value(@value)
  }

  // Some panels show a dash for an empty cell.
  if @name is "-" | "--" { fail Trouble.unclear_name }
  name = origin.complete_owner(@name) else fail Trouble.bad_name
  if not names.is_within(name, domain) { fail Trouble.other_domain }
  if not words.is_ttl(@ttl) { fail Trouble.bad_ttl }
  if @value.is_empty() { fail Trouble.no_value }
  if is_cut_short(@value) { fail Trouble.cut_short }
  value = @parse_value(origin)

  if value is :text(text) and is_shortened_setting(text) { fail Trouble.cut_short }

  Record { name, value, ttl: words.parse_ttl(@ttl) }
}

// Whether the name and the value are a record's, in any domain. Text can be anything.
pub fn Cells.is_well_formed(self) -> Bool {
  origin = Origin { name: "example" }
  if @kind != :txt {
    _ = @parse_value(origin) catch _ { return false }
  }

  origin.complete_owner(@name) is not none and not @value.is_empty()
}

// What the record's target would be if it were a short name, where it was taken for a full one.
pub fn Cells.other_target(self, record: Record, origin: Origin) -> Name? {
  target = try record.value.target()
  other = (@parse_value(Origin { ..origin, is_strict: true }) catch _ { return none }).target()
  if other == target { none } else { other }
}

fn Cells.parse_value(self, origin: Origin) -> Value fails Trouble {
  match @kind {
    :a | :aaaa => parse_address(@value, @kind)
    :cname => :alias(parse_host(@value, origin))
    :alias => :address_alias(parse_host(@value, origin))
    :ns => :name_server(parse_host(@value, origin))
    :mx => @parse_mail(origin)
    :srv => @parse_service(origin)
    :txt => :text(parse_text(@value))
    else => parse_other(@value, @kind)
  }
}

// The value is passed on as it was written, so it only has to be whole.
fn parse_other(written: Str, kind: Kind) -> Value fails Trouble {
  is_broken = quotes.has_open_quote(written) or quotes.has_open_bracket(written)
  parts = written.words().list().map(word => Text(word))
  if is_broken or parts.size < words.word_count(kind) or not words.starts_value(parts, kind) {
    fail Trouble.incomplete
  }

  :other(kind.name.upper_ascii(), written)
}

fn parse_address(written: Str, kind: Kind) -> Value fails Trouble {
  address = addr.parse(written) else fail Trouble.bad_address
  if (address is :v4(_)) != (kind == :a) { fail Trouble.bad_address }
  :address(address)
}

fn parse_host(written: Str, origin: Origin) -> Name fails Trouble {
  host = origin.complete_target(written) else fail Trouble.bad_target
  if host.has('*') { fail Trouble.bad_target }
  host
}

fn Cells.value_words(self) -> List<Text> {
  @value.replace("(", " ").replace(")", " ").words().list().map(word => Text(word))
}

// Gives the numbers and the host of an MX record. Panels put a number before the host, after it or
// in a column of its own, and may label it, as in "mail (Priority: 10)".
fn Cells.numbers_and_host(self) -> (List<u16>, Text)? {
  parts = @value_words().filter(word => not word.ends_with(":"))
  [host] = parts.filter(word => word.to_int() is none)[..] else return none
  var numbers = List<u16>()
  for cell in [@priority, @weight, @port] {
    if not words.is_placeholder(cell) { numbers.push(try u16.of(try cell.to_int())) }
  }

  for word in parts {
    if word.to_int() is some(number) { numbers.push(try u16.of(number)) }
  }

  (numbers, Text(host))
}

fn Cells.parse_mail(self, origin: Origin) -> Value fails Trouble {
  (numbers, host) = @numbers_and_host() else fail Trouble.bad_mail
  [priority] = numbers[..] else fail Trouble.bad_mail
  :mail(priority, parse_host(host, origin))
}

const service_columns = [Column.priority, Column.weight, Column.port]

// An SRV record's priority, weight and port, and then its host. A number that has a column or a
// label takes that place, and the others fill the rest in order.
fn Cells.service_parts(self) -> (List<u16>, Text)? {
  var placed = [@priority, @weight, @port].map(cell => if words.is_placeholder(cell) {
    none
  } else {
    some(cell)
  })

  var loose = List<Text>(), hosts = List<Text>(), label: Column? = none
  for word in @value_words() {
    column = label.take() else Column.value
    if service_columns.find(column) is some(at) {
      if placed[at] is not none { return none }
      placed[at] = word
    } else if word.strip_suffix(":") is some(heading) {
      label = columns.parse_heading(heading)
    } else if word.to_int() is none {
      hosts.push(word)
    } else if column == :value {
      loose.push(word)
    } else {
      return none
    }
  }

  if label is not none or hosts.size != 1 or loose.size != placed.count(cell => cell is none) {
    return none
  }

  var numbers = List<u16>()
  for cell in placed {
    numbers.push(try u16.of(try (cell else loose.remove(0)).to_int()))
  }

  (numbers, hosts[0])
}

fn Cells.parse_service(self, origin: Origin) -> Value fails Trouble {
  ([priority, weight, port], host) = @service_parts() else fail Trouble.bad_service
  if not @name.starts_with("_") { fail Trouble.bad_service }
  :service(priority, weight, port, parse_host(host, origin))
}

// Text that doesn't start with a quote is taken exactly as it stands, backslashes and all.
pub fn parse_text(pasted: Str) -> Text fails Trouble {
  claim if succeeds and pasted.has('\n') { joining.is_one_value(pasted) }

  // On one line, quoted pieces give just the bytes that they spell, and plain text is untouched.
  claim if succeeds
      and not pasted.has('\n')
      and pasted.starts_with("\"")
      and pasted.ends_with("\"") {
    result == quoting.value_of(pasted)
  }

  claim if succeeds and not pasted.has('\n') and not pasted.has('"') { result == pasted }

  if pasted.starts_with("“") { fail Trouble.curly_quotes }
  written = if pasted.has('\n') {
    breaks.rejoin(pasted) else fail Trouble.one_or_several
  } else {
    Text(pasted)
  }

  pieces = written.trim_prefix("(").trim_suffix(")").trim()
  if not pieces.starts_with("\"") {
    // Some panels drop a key's outer quotes, but keep those between its pieces.
    if not written.has('"') or not keys.is_key(written) { return written }
    return keys.without_seams(written) else fail Trouble.bad_quotes
  }

  // A tab inside quotes means that a closing quote was lost, and the next column was swallowed.
  if quotes.split(pieces, '\t').size <= pieces.count("\t") { fail Trouble.bad_quotes }
  bytes = quoting.unquote(pieces) else fail Trouble.bad_quotes
  Text(bytes.utf8() else fail Trouble.bad_quotes)
}
