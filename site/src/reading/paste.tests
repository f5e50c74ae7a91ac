import ../dns/quoting
import ../dns/records { Record }
import ../fixtures { a, cname, dkim_key, domain, mx, old_ip, txt }
import ./readings { read_back }

// The records without their TTLs, from a paste that has to be read in full.
fn records_in(lines: [Str]) -> List<Record> {
  reading = read(lines.join("\n"), domain)
  expect reading.unread == []
  reading.records().map(record => Record { ..record, ttl: none })
}

fn unread_in(lines: [Str]) -> List<Text> {
  read_back(lines).filter(line => line.starts_with("unread"))
}

test "two panels with different columns are read one after the other" {
  expect records_in([
    "\u{FEFF}Type\tName\tData\tTTL\r",
    "A\t@\t{old_ip}\t1 Hour\tEdit\r",
    "",
    "| Host | Value | Type |",
    "|------|-------|------|",
    "| luna.example. | {old_ip} | A |",
    "| www | luna.example | CNAME |",
    "MX,@,10 mail,600",
  ]) == [a("@", old_ip), cname("www", "@"), mx("@", 10, "mail")]
}

test "a zone file's directives, brackets and comments are understood" {
  reading = read(
    """
      ; Exported today
      $ORIGIN luna.example.
      $TTL 1h
      @ IN SOA ns admin ( 1 ; serial
          2 3 ; refresh, retry

          4 5 )
        300 IN MX 10 mx.eu
      $ORIGIN eu
      mx A {old_ip}
      """,
    domain,
  )

  expect reading.unread == []
  expect reading.records() == [
    Record { name: domain, value: :other("SOA", "ns admin 1 2 3 4 5"), ttl: 3600 },
    Record { ..mx("@", 10, "mx.eu"), ttl: 300 },
    Record { ..a("mx.eu", old_ip), ttl: 3600 },
  ]
}

test "cPanel's labeled lines belong to the row above" {
  expect records_in([
    "Name\tTTL\tType\tRecord\tActions",
    "luna.example.\t14400\tMX\tPriority: 0",
    "Destination: luna.example\tEdit Delete",
  ]) == [mx("@", 0, "@")]
}

test "a table that was copied a cell to a line is read" {
  expect records_in([
    "Type\nName\nContent\nProxy status\nTTL\nActions",
    "A\nmx\n{old_ip}\nDNS only\nAuto\nEdit",
    "TXT\n@\nv=spf1 a mx ~all\nDNS only\n1 Hour\nEdit",
  ]) == [a("mx", old_ip), txt("@", "v=spf1 a mx ~all")]
}

test "a header may start with a column of row numbers" {
  expect records_in(["#\tType\tName\tValue", "1\tA\t@\t{old_ip}"]) == [a("@", old_ip)]
}

test "a row with an empty first cell isn't a comment, and a comment isn't a header" {
  expect records_in(["Name;Type;Value", ";MX;10 mail"]) == [mx("@", 10, "mail")]
  expect records_in(["; name type value", "www  600  A  {old_ip}"]) == [a("www", old_ip)]
}

test "a row that starts like a comment is reported, even if it can't be read" {
  expect unread_in(["Name;Type;Value;TTL", ";MX;10 mail;soon", "; a note"])
    == ["unread 2: not_a_record"]
  expect unread_in(["Value\nType\nName\nTTL", "#abc\nTXT\n@\nsoon"]) == ["unread 5–8: unclear_end"]
}

test "a note in a row's last column doesn't swallow the line below it" {
  (row, below) = each(
    ("TXT\t\"one\"\t\"note\"", `"two"`),
    ("MX\t10 mail\t(note", "20 backup"),
    ("MX\t10 mail\t12\" pizza", "20 backup"),
    ("MX\t10 mail\tEdit", "Destination: backup"),
  )

  expect unread_in(["Name\tType\tValue\tNote", "@\t{row}", below]) == ["unread 3: not_a_record"]
}

test "a key is rejoined however it was split" {
  key = "v=DKIM1; k=rsa; p={dkim_key()};"
  (start, end) = (key[..200], key[200..])
  written = each(
    "\"{start}\" \"{end}\"",
    "\"{start}\"\n  \"{end}\"",
    "( \"{start}\" ; first\n  \"{end}\" )",
    "\"{start}\n{end}\"",
    "{start}\n{end}\t3600",
  )

  expect records_in([each("", "Type\tName\tData\tTTL"), "TXT\tk\t{written}", "A @ {old_ip}"])
    == [txt("k", key), a("@", old_ip)]
}

test "spaces at a wrap inside quotes are kept" {
  expect records_in([`TXT @ "v=spf1 a `, ` mx"`]) == [txt("@", "v=spf1 a  mx")]
}

test "a line is only joined to a value that needs it" {
  expect unread_in(["TXT k v=DKIM1; p={dkim_key()}", "Nameservers"]) == ["unread 2: not_a_record"]
  expect unread_in(["TXT k v=DKIM1; p={dkim_key()[..200]}", "MS=ms12345678"])
    == ["unread 2: not_a_record"]
  expect unread_in([`TXT @ a 12" pizza (large`, "Nameservers"]) == ["unread 2: not_a_record"]
  expect unread_in([`TXT @ "open`, `TXT @ "next"`]) == ["unread 1: bad_quotes"]
  expect records_in([`TXT @ "one"`, `TXT @ "two"`]) == [txt("@", "one"), txt("@", "two")]
}

test "each row that isn't read is reported with its line" {
  expect unread_in(["Manage DNS", "", "A @ 203.0.113", "MX @ mail"])
    == ["unread 1: not_a_record", "unread 3: bad_address", "unread 4: bad_mail"]
}

test "an indented row has the name of the row above, even if that one isn't read" {
  unread = each("TXT \"one\"\n  \"two\"", `TXT "open`, "A 203.0.113", "MX mail", "CNAME a..b")
  reading = read("$ORIGIN {domain}.\n@ MX 10 mail\nshop 300 IN {unread}\n  IN A {old_ip}", domain)
  expect reading.records() == [mx("@", 10, "mail"), a("shop", old_ip)]
}

test "any quoted text survives, whatever the columns" (text: Text, is_long: Bool) {
  value = if is_long { text + "x".repeat(250) + text } else { text }
  quoted = quoting.quote(value)
  paste = each(
    "@ 60 IN TXT {quoted}",
    "TXT @ {quoted} 60",
    "Type\tName\tData\nTXT\t@\t{quoted}",
    "Type  Name  Data  TTL\nTXT  @  {quoted}  60",
    "Type | Name | Data\nTXT | @ | {quoted}",
    "Type,Name,Data\nTXT,@,\"{quoted.replace("\"", "\"\"")}\"",
  )

  expect records_in([paste]) == [txt("@", value)]
}

type Scrap = u8 where it < scraps.size

const scraps = [
  "A", "MX", "TXT", "SRV", "@", "IN", "10", "\"", "\\", "(", ")", ";", ",", "|", " ", "\t", "\n",
  "é", "Type\tName\tData\n", "$ORIGIN", "\nName\nType\nData\n",
]

test "no jumble of a panel's words crashes the reader" (picks: List<Scrap>) {
  reading = read(picks.map(pick => scraps[pick]).join(each("", " ", "\t")), domain)
  expect reading.records().all(record => names.is_within(record.name, domain))
}

test "a record that's pasted several times is listed once, with its longest TTL" {
  (first, second, third) = (each(60, 300, 900), each(60, 300, 900), each(60, 300, 900))
  reading = read([first, second, third].map(ttl => "@ {ttl} IN A {old_ip}").join("\n"), domain)
  expect reading.records() == [Record { ..a("@", old_ip), ttl: max(first, max(second, third)) }]
}

test "an indented row below one of an unknown type isn't given to the name above that" {
  pasted = "@ IN MX 10 mail\nshop IN LOC 45 N 9 E 0m\n  IN MX 0 post.example."
  expect read(pasted, domain).records() == [mx("@", 10, "mail"), mx("shop", 0, "post.example.")]
}

test "whatever is wrong with the rows above, an indented row has their name or is unread" {
  (name, ttl, class) = (each("shop", "MX", "café"), each("", "60", "1h30m"), each("", "IN"))
  rest = each("A 192.0.2.1", "A 192.0.2", "LOC 45 N 9 E 0m")
  between = each("", "  IN HINFO pc linux\n", "  60 IN HINFO pc linux\n", "  TXT \"open\n")
  pasted = "@ IN A {old_ip}\n{name} {ttl} {class} {rest}\n{between}  IN MX 0 post.example."
  owners = read(pasted, domain).records().filter(r => r.value is :mail(..)).map(r => r.name)
  if not owners.is_empty() or (name == "shop" and class == "IN") {
    expect (pasted, owners) == (pasted, ["{name.lower_ascii()}.{domain}"])
  }
}

test "a CSV row that's quoted in comments stays in them" {
  expect records_in([`; @,TXT,"one`, `; two"`, "@ IN A {old_ip}"]) == [a("@", old_ip)]
}
