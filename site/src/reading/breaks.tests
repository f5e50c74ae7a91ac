// Text values that have line breaks in them, from the paste to the records.
import ../fixtures { dkim_key, domain }
import ./paste
import ./readings { read_back }
import ./tables { csv_cell }

// Of what's read back, just each text record's text, and the unread rows.
fn texts_in(lines: [Str]) -> List<Text> {
  read_back(lines).filter_map(line => {
    if line.starts_with("unread") { line } else { Text(try line.cut_text(" TXT ").1) }
  })
}

const panel = "Record name\tType\tValue\tTTL\nluna.example\tA\t203.0.113.10\t300\nluna.example\tMX\t10 mx.post.example\t300"
const export = "Name,Type,Value,TTL\n@,A,203.0.113.10,300\n@,MX,10 mx.post.example,300"
const zone = "$ORIGIN luna.example.\n@ 300 IN A 203.0.113.10\n@ 300 IN MX 10 mx.post.example."

const spf = "v=spf1 mx -all"
const verification = "google-site-verification=abc123"

// A row of the panel's table, with each piece quoted on a line of its own.
fn row_of(name: Str, pieces: [Str]) -> Text { "{name}\tTXT\t\"{pieces.join("\"\n\"")}\"\t300" }

test "two values in one row of a table aren't glued together" {
  lines = [panel, row_of(domain, [spf, verification])]
  expect texts_in(lines) == ["unread 4–5: one_or_several"]
  expect paste.read(lines.join("\n"), domain).records().map(record => record.value.kind())
    == ["A", "MX"]
}

test "a row for each text value gives a record for each" {
  lines = [panel, row_of(domain, [spf]), row_of(domain, [verification])]
  expect texts_in(lines) == [spf, verification]
  expect paste.read(lines.join("\n"), domain)
    .records()
    .all(record => record.name == domain and record.ttl == 300)
}

test "two values in one CSV cell aren't glued together" {
  expect texts_in([export, "@,TXT,\"{spf}", "{verification}\",300"])
    == ["unread 4–5: one_or_several"]
}

test "a zone file's pieces are joined inside brackets, or on one line" {
  expect texts_in([zone, `@ 300 IN TXT ( "v=spf1 mx "`, `  "-all" )`]) == [spf]
  expect texts_in([zone, `@ 300 IN TXT "v=spf1 mx "`, `  "-all"`]) == ["unread 4–5: one_or_several"]
  expect texts_in([zone, `@ 300 IN TXT "v=spf1 mx " "-all"`]) == [spf]
}

test "a piece of exactly 255 bytes goes on to the next line" {
  expect texts_in([panel, row_of(domain, ["a".repeat(255), "bc"])]) == ["a".repeat(255) + "bc"]
  expect texts_in([panel, row_of(domain, ["a".repeat(each(254, 256)), "bc"])])
    == ["unread 4–5: one_or_several"]
}

test "a key goes on to the next line, but not past its end" {
  key = "v=DKIM1; k=rsa; p={dkim_key()}"
  expect key.size == 410
  expect texts_in([panel, row_of("k._domainkey", [key[..200], key[200..]])]) == [key]
  expect texts_in([panel, row_of("k._domainkey", [key[..200], key[200..], "MS=ms12345678"])])
    == ["unread 4–6: one_or_several"]
}

test "only the piece just before a break counts towards the 255 bytes" {
  (start, end, full) = ("a".repeat(100), "b".repeat(155), "c".repeat(255))
  gap = each("", " ")
  expect texts_in(["@ TXT \"{start}\"{gap}\"{end}\"", `"d"`]) == ["unread 1–2: one_or_several"]
  expect texts_in(["@ TXT \"{start}\"{gap}\"{full}\"", `"d"`]) == ["{start}{full}d"]
}

test "a break just before a key, or just after it, isn't partway through it" {
  value = "v=DKIM1; p={dkim_key()}; t=s"
  cut = each(9, 11, 403)
  expect texts_in([panel, row_of("k", [value[..cut], value[cut..]])])
    == ["unread 4–5: one_or_several"]
}

test "a key that has lost its outer quotes follows the same rule" {
  (start, end) = ("v=DKIM1; p={dkim_key()[..100]}", dkim_key()[100..])
  header = each("Type\tName\tValue", "Type\tName\tValue\tTTL", "")
  expect texts_in([header, "TXT\tk\t{start}\"", "\"{end}"]) == [start + end]
  expect texts_in([header, "TXT\tk\t{start}{end}\"", `"MS=ms12345678`])
    == ["unread 2–3: one_or_several"]
  expect texts_in(["Type\nName\nValue\nActions\nTXT\nk", "{start}\"", "\"{end}", "Edit"])
    == [start + end]
}

test "a line that wraps inside open quotes is joined" {
  header = each("Type\tName\tValue", "")
  expect texts_in([header, "TXT\t@\t\"one ", `two"`]) == ["one two"]
  expect texts_in([header, "TXT\t@\t" + `"say \"hi\"`, `"`]) == [`say "hi"`]
  expect texts_in([`@ TXT ( "one`, `two"`, `"three" )`]) == ["onetwothree"]
}

test "open quotes take in a line that has mx in it, but not the next row" {
  table = "Name\tType\tValue\n@\tA\t203.0.113.10\n@\tMX\t10 mx.post.example"
  expect texts_in([table, "@\tTXT\t\"v=spf1 ", `mx include:x.example -all"`])
    == ["v=spf1 mx include:x.example -all"]
  expect texts_in([table, "@\tTXT\t\"v=spf1 -all", "shop\tMX\t10 mx.post.example"])
    == ["unread 4: bad_quotes"]
}

test "text without quotes doesn't take in a line because of a bracket, a label or a quote" {
  header = each("Type\tName\tValue", "")
  lines = each("(one\ntwo)", "one\nTarget: two", "say \"one\"\n\"two\"", "{"a".repeat(254)}\"\n\"b")
  expect texts_in([header, "TXT\t@\t{lines}"]) == ["unread 2–3: one_or_several"]
}

test "a zone file's brackets aren't exported as part of text that has no quotes" {
  value = each("v=spf1\n-all", "v=DKIM1; p={dkim_key()[..100]}\n{dkim_key()[100..]}")
  expect texts_in([zone, "@ 300 IN TXT ( {value} )"]) == ["unread 4–5: one_or_several"]
}

test "a piece isn't lost to a comment, or to a column that isn't used" {
  expect texts_in([`TXT @ 60 "one" ; "note"`, `"two"`]) == ["unread 1–2: one_or_several"]
  expect texts_in([`@ TXT ( ; 12" pizza :)`, `"one" ; 9"`, `"two" )`]) == ["onetwo"]
  expect texts_in(["Name\tType\tValue\tActions", "@\tTXT\t( \"one\"", "\t\"two\" )"])
    == ["unread 2–3: one_or_several"]
}

test "brackets, a blank line or a last empty one don't make a CSV cell one value" {
  cell = each("(one\ntwo)", "( \"one\"\n\"two\" )")
  expect texts_in([each("Name,Type,Value", ""), "@,TXT,{csv_cell(cell)}"])
    == ["unread 2–3: one_or_several"]
  expect texts_in([export, `@,TXT,"one`, "", `two",300`]) == ["unread 4–6: one_or_several"]
  expect texts_in([export, `@,TXT,"one`, `",300`]) == ["unread 4–5: one_or_several"]
}

test "a piece below a whole CSV row is part of it, but another CSV row isn't" {
  expect texts_in([export, `@,TXT,"one"`, `"two",300`]) == ["unread 4–5: one_or_several"]
  expect texts_in([`"@","TXT","one"`, `"@","URL","two"`]) == ["one", "unread 2: not_a_record"]
}

test "a CSV cell that's never closed doesn't take the rows below it" {
  expect texts_in([export, `@,TXT,"one,300`, `@,TXT,"two",300`, `@,TXT,"three,300`])
    == ["two", "unread 4: not_a_record", "unread 6: not_a_record"]
}

test "a CSV cell is mended by a row for each value, with or without a header" {
  header = each("Name,Type,Value,TTL", "")
  expect texts_in([header, "@,TXT,\"{spf}\",300", "@,TXT,{verification},300"])
    == [spf, verification]
}

// What follows draws lines of text, and pastes them in every layout that can hold several lines.

// Some of these look like a record, a button, a comment or a bracket to a careless reader.
const phrases = [
  spf,
  verification,
  "a mx",
  "MX 10 mail",
  "Edit",
  "abc",
  `say "hi"; (x`,
  "y) z, 1",
  `back\`,
]

type Phrase = u8 where it < phrases.size
type NearLimit = Int where 254 <= it <= 256
type Cut = Int where 0 < it < 392
type Part = phrase(Phrase) | long(size: NearLimit, has_escapes: Bool) | key(Cut)
type Parts = List<Part> where 1 <= it.size <= 3

// One line's text, and whether the ticket lets it go on to the next line without any brackets.
data Piece { text: Text, goes_on: Bool }

fn whole(text: Text) -> Piece { Piece { goes_on: text.size == 255, text } }

fn pieces_of(part: Part) -> List<Piece> {
  match part {
    :phrase(pick) => [whole(phrases[pick])]
    :long(size, has_escapes) => {
      start = if has_escapes { `é"\;` } else { "" }
      [whole(start + "x".repeat(size - start.size))]
    }
    :key(cut) => [
      Piece { text: "v=DKIM1; p={dkim_key()[..cut]}", goes_on: true },
      whole(dkim_key()[cut..]),
    ]
  }
}

fn quoted(text: Str) -> Text {
  "\"{text.replace(`\`, `\\`).replace(`"`, `\"`).replace("é", `\195\169`)}\""
}

type Layout =
  | tabs
  | gaps
  | bars
  | type_last
  | value_first
  | no_header
  | type_first
  | spreadsheet
  | stacked
  | stacked_with_buttons
  | table_with_brackets
  | zone_file
  | zone_with_comments
  | brackets
  | brackets_apart
  | bracket_left_open

// Gives a header, which may be blank, and a TXT row for k.
fn written(layout: Layout, texts: [Text]) -> (Text, Text) {
  pieces = texts.map(text => quoted(text))
  lines = pieces.join("\n")
  commented = pieces.join(" ; a 12\" pizza :)\n\t")
  match layout {
    :tabs => ("Name\tType\tValue\tTTL", "k\tTXT\t{lines}\t300")
    :gaps => ("Name  Type  Value  TTL", "k  TXT  {pieces.join("\n        ")}  300")
    :bars => ("| Name | Type | Value | TTL |", "| k | TXT | {lines} | 300 |")
    :type_last => ("Name\tValue\tType", "k\t{lines}\tTXT")
    :value_first => ("Value\tType\tName", "{lines}\tTXT\tk")
    :no_header => ("", "k\tTXT\t{lines}\t300")
    :type_first => ("", "TXT k {lines} 300")
    :spreadsheet => ("Name\tType\tValue\tTTL", "k\tTXT\t{csv_cell(lines)}\t300")
    :stacked => ("Type\nName\nValue\nTTL", "TXT\nk\n{lines}\n300")
    :stacked_with_buttons => ("Name\nTTL\nType\nValue\nActions", "k\n300\nTXT\n{lines}\nEdit")
    :table_with_brackets => ("Name\tType\tValue\tTTL", "k\tTXT\t( {lines} )\t300")
    :zone_file => ("", "k 300 IN TXT {pieces.join("\n  ")}")
    :zone_with_comments => ("", "k 300 IN TXT {commented}")
    :brackets => ("", "k 300 IN TXT ( {commented} )")
    :brackets_apart => ("", "k 300 IN TXT (\n{lines}\n)")
    :bracket_left_open => ("", "k 300 IN TXT ( {lines}")
  }
}

// The row gives all of its text in one record, or else it's unread from end to end. Either way,
// the row below it is read.
fn expect_all_or_nothing(header: Str, row: Str, pieces: [Piece], is_bracketed: Bool) {
  first = header.count("\n") + 2
  found = texts_in([header, row, `below 300 IN TXT "x"`])
  if is_bracketed or pieces[..pieces.size - 1].all(piece => piece.goes_on) {
    expect found == [pieces.map(piece => piece.text).join(""), "x"]
  } else {
    expect found == ["x", "unread {first}–{first + row.count("\n")}: one_or_several"]
  }
}

test "quoted lines are joined just where they can only be one value" (parts: Parts) {
  pieces = parts.flat_map(pieces_of)
  layout = Layout.all[each(0..Layout.all.size)]
  (header, row) = written(layout, pieces.map(piece => piece.text))
  expect_all_or_nothing(header, row, pieces, layout is :brackets | :brackets_apart)
}

test "a CSV cell's lines are joined just where they can only be one value" (parts: Parts) {
  pieces = parts.flat_map(pieces_of)
  cell = csv_cell(
    each(
      pieces.map(piece => piece.text).join("\n"),
      pieces.map(piece => quoted(piece.text)).join("\n"),
      quoted(pieces.map(piece => piece.text).join("\n")),
    )
  )

  (header, row) = each(
    ("Name,Type,Value,TTL", "k,TXT,{cell},300"),
    ("Value;Type;Name", "{cell};TXT;k"),
    (`"Name","Type","Value","Note"`, "\"k\",\"TXT\",{cell},\"two\nlines\""),
    ("", "k,300,TXT,{cell}"),
  )

  expect_all_or_nothing(header, row, pieces, false)
}
