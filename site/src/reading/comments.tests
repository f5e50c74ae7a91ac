// A zone file's comment ends with its line, whatever is in it.
import random { Rng }
import ../fixtures { old_ip }
import ./readings { read_in_zone, read_back }

const promo = "@ MX 10 mx.post.example.\npromo A 203.0.113.10 ; 12\" pizza offer"
const promo_records: List<Text> = ["@ 3600 MX 10 mx.post.example.", "promo 3600 A {old_ip}"]

test "a quote mark in a comment doesn't swallow an $ORIGIN" {
  expect read_in_zone([promo, "", "$ORIGIN events.luna.example.", "@ MX 5 mx.tickets.example."])
    == promo_records + ["events 3600 MX 5 mx.tickets.example."]
}

test "a quote mark in a comment doesn't swallow a mistyped row" {
  expect read_in_zone([promo, "shop MX10 luna.example."])
    == promo_records + ["unread 6: not_a_record"]
}

test "a quote mark in a comment doesn't swallow a $TTL" {
  expect read_back([
    "$ORIGIN luna.example.",
    "$TTL 300",
    "@ A {old_ip} ; 12\" pizza site",
    "$TTL 86400",
    "@ MX 0 @",
  ]) == ["@ 300 A {old_ip}", "@ 86400 MX 0 luna.example."]
}

// What follows draws zone files, and writes comments on their lines.

// Some of these are mistyped, and some run over several lines.
const zone_rows = [
  "",
  "$TTL 60",
  "$ORIGIN events.luna.example.",
  "@ A 192.0.2.1",
  "www CNAME @",
  "menu\tIN\tCNAME\twww",
  "@  MX  10 mail",
  "  IN MX 20 backup",
  "\tAAAA\t2001:db8::1",
  `@ TXT "v=spf1 mx -all"`,
  `@ CAA 0 issue "ca.example; id=1"`,
  "shop MX10 luna.example.",
  "shop CNAM www",
  "  HINFO pc",
  "@ SOA ns admin ( 1\n\n2 3\n4 5 )",
  "k TXT (\n\"one\"\n\n\"a two\"\n)",
]

// To a careless reader, these open or close a value, or make a row, a header or a title.
const scraps = [
  `12"`, `"`, `\`, "(", ":)", ";", "a note", "MX 10 mail", "IN", "old records", "name type value",
  "name;type;value", "x,TXT,\"one", "TXT;\"one", "p=MIIBIjAN", "$TTL 5", "Edit", "3600", "\t",
]

fn drawn_comment(edit rng: Rng) -> Text {
  var comment = Text([";", "; "][rng.below(2)])
  for _ in 0..rng.below(4) {
    comment += scraps[rng.below(scraps.size)] + ["", " "][rng.below(2)]
  }

  comment
}

test "a zone file is read as it is without its comments" {
  var rng = random.new(u64(each(0..5000)))
  var plain = List<Text>(), commented = List<Text>()
  for _ in 0..6 {
    for line in zone_rows[rng.below(zone_rows.size)].split('\n') {
      gap = if line.is_empty() { "" } else { [" ", "\t", ""][rng.below(3)] }
      plain.push(line)
      commented.push(if rng.below(2) == 0 { line } else { "{line}{gap}{drawn_comment(edit rng)}" })
    }
  }

  start = each("$ORIGIN luna.example.", "@ IN NS ns.host.example.")
  pasted = commented.join("\n")
  expect (pasted, read_back([start, pasted])) == (pasted, read_back([start, plain.join("\n")]))
}

test "a comment hides no row of a zone file that's below a table" {
  divider = each("\t", "  ")
  table = "Name{divider}Type{divider}Value{divider}Note"
  row = each("promo|A|192.0.2.1", `promo|TXT|"x"`, "promo|60|IN|A|192.0.2.1")
  comment = "|; {each(`12" pizza`, "(large")}"
  found = read_back([table, "{row}{comment}\nshop|MX10|luna.example.".replace("|", divider)])
  expect found.size == 2 and found[1] == "unread 3: not_a_record"
  expect read_back(["ID\tName\tType\tValue", ";\told\tA\t192.0.2.1"]) == []
}
