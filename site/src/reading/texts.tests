// Text among a table's other cells. It has to come through exactly, or else block the export.
import ../fixtures { dkim_key, domain, txt }
import ./paste
import ./tables { csv_cell }

const texts = [
  "v=spf1 mx -all", "v=spf1 a  mx -all", "v=DMARC1; p=reject", "v=DMARC1 ; p=none", "id=YWJjZA==",
  "id=7#abc", "table 12 is free",
]

// Returns whether it was read.
fn expect_exact_or_blocked(pasted: Str, text: Str) -> Bool {
  reading = paste.read(pasted, domain)
  if not reading.unread.is_empty() { return false }
  expect (pasted, reading.records().map(record => record.value)) == (pasted, [txt("k", text).value])
  true
}

test "text is never mixed with the cells beside it" {
  text = texts[each(0..texts.size)]
  value = each(Text(text), "\"{text}\"", "\"{text[..4]}\"  \"{text[4..]}\"")
  (headings, cells, is_known) = each(
    ("Value", "{value}", true),
    ("Value\tTTL", "{value}\t300", true),
    ("Value\tTTL\tActions", "{value}\t1 Hour\tEdit Delete", true),
    ("Value\tTTL\tStatus", "{value}\tAuto\tActive", false),
    ("Value\tStatus\tTTL", "{value}\tActive\t300", false),
    ("TTL\tValue\tActions", "300\t{value}\tEdit", true),
    ("TTL\tValue\tActions", "300\t{value}", true),
    ("TTL\tValue\tWeight", "300\t{value}", true),
    ("TTL\tNote\tValue", "300\t\t{value}", true),
    ("Status\tValue\tTTL", "Active\t{value}\t300", false),
  )

  (header, row) = each(
    ("Type\tName\t{headings}\n", "TXT\tk\t{cells}"),
    ("", "TXT\tk\t{cells}"),
    ("", "k\tTXT\t{cells}"),
  )
  divider = each("\t", "  ", " ")
  was_read = expect_exact_or_blocked((header + row).replace("\t", divider), text)

  // Tabs under a header leave no doubt. Nor do quotes among known cells, with no gap inside them.
  expect was_read or not (divider == "\t" and not header.is_empty())
  expect was_read or not (value == "\"{text}\"" and is_known and not text.contains("  "))
}

test "text is never mixed with a zone file's comment or brackets" {
  _ = expect_exact_or_blocked("k 300 IN TXT {each("id=7 ; a note", "( id=7 )", "id=7")}", "id=7")
}

test "text without quotes never loses its second line, wherever it wraps" {
  text = texts[each(0..texts.size)]
  cut = each(1..text.size)
  front =
    each("TXT k ", "k\t300\tTXT\t", "Type\tName\tValue\nTXT\tk\t", "Type\nName\nValue\nTXT\nk\n")
  expect not expect_exact_or_blocked("{front}{text[..cut]}\n{text[cut..]}", text)
}

test "a mail setting that a panel shortened with dots is never read" {
  text = each("v=spf1 include:post.example -all", "v=DMARC1; p=reject", "v=DKIM1; p={dkim_key()}")
  shown = text[..12] + each("…", "...") + each("", text[text.size - 4..])
  pasted = each("TXT\tk\t{shown}", "k IN TXT \"{shown}\"", "Type,Name,Value\nTXT,k,{shown}")
  expect not expect_exact_or_blocked(pasted, text)
}

test "a quoted CSV cell is exactly its text" (middle: List<Char>) {
  inner = middle.filter(c => c is not '\n' | '\r' | '\t' | '.' | '…').map(c => "{c}").join("")
  text = "{each("", " ", "  ")}id={inner}={each("", " ")}"
  cell = csv_cell(text)
  pasted = each(
    "Name,Type,Value\nk,TXT,{cell}",
    "Value;Type;Name;TTL\n{cell};TXT;k;300",
    "Name,Type,Value,TTL\n k , TXT ,{cell}, 300",
    "k,TXT,{cell},300",
  )

  expect expect_exact_or_blocked(pasted, text) or not pasted.contains("Value")
}

const wordy_texts = [
  "v=spf1 a mx ptr include:x.example -all",
  "v=spf1 ip4:192.0.2.1 A MX -all",
  "v=spf1 mx a",
  "the ns is 5 in a row; a note",
]

test "quoted text comes out whole, wherever it wraps" {
  text = wordy_texts[each(0..wordy_texts.size)]
  (front, back) = each(
    ("k 300 IN TXT ", " ; a note"),
    ("TXT k ", " 300"),
    ("Name\tType\tValue\tTTL\nk\tTXT\t", "\t300"),
    ("Type  Name  Value\nTXT  k  ", ""),
  )

  cut = each(1..text.size)
  expect expect_exact_or_blocked("{front}\"{text[..cut]}\n{text[cut..]}\"{back}", text)
}

test "quoted text comes out whole if it wraps twice" {
  text = wordy_texts[0]
  pasted = "k TXT \"{text[..7]}\n{text[7..12]}\n{text[12..]}\""
  expect expect_exact_or_blocked(pasted, text)
}

test "a quote that's never closed doesn't take in the row below it" {
  below = each(
    "shop MX 10 mail",
    "shop mx 10 mail",
    `shop A 192.0.2.1 ; 12"`,
    `shop TXT 12"`,
    `shop TXT "x"`,
    `shop TXT "x`,
    "shop MX mail",
    `shop MX mail ; 12"`,
    "$TTL 60",
    "shop,A,192.0.2.1",
  )

  reading = paste.read("k TXT \"v=spf1 -all\n{below}", domain)
  expect (below, reading.unread.first()?.row.last_line) == (below, some(1))
}
