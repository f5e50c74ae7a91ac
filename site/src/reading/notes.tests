// Brackets, semicolons and quote marks in a table's notes, and in its text without quotes.
import ../fixtures { old_ip }
import ./readings { read_back }

// A → stands for the divider.
fn read_with(divider: Str, lines: [Str]) -> List<Text> {
  read_back([lines.join("\n").replace("→", divider)])
}

test "a note's open bracket doesn't make its row vanish into the one below" {
  expect read_back([
    "ID;Name;Type;Value;TTL;Notes",
    "1;@;MX;10 mx.post.example;3600;paid mail (renews in May",
    "2;www;A;{old_ip};3600;",
  ]) == ["@ 3600 MX 10 mx.post.example.", "www 3600 A {old_ip}"]
}

test "a note's semicolon doesn't cost its row the cells after it" {
  expect read_with("\t", [
    "Name→Type→Value→Notes→TTL",
    "@→MX→0 luna.example→old host (2019; cheap)→86400",
    "",
    "@→A→{old_ip}→→300",
  ]) == ["@ 86400 MX 0 luna.example.", "@ 300 A {old_ip}"]
}

test "text with an open bracket doesn't take in the row below" {
  expect read_with(each("\t", ","), [
    "Name→Value→Type",
    "@→{old_ip}→A",
    "note→closed :(→TXT",
    "_dmarc→v=DMARC1; p=none→TXT",
    "@→10 mx.post.example→MX",
  ])
    == [
      "@ - A {old_ip}",
      "note - TXT closed :(",
      "_dmarc - TXT v=DMARC1; p=none",
      "@ - MX 10 mx.post.example.",
    ]
}

const with_spf: List<Text> = ["A {old_ip}", "TXT v=spf1 mx -all", "MX 10 mx.post.example."]

test "a zone file's brackets and comments still count, even below a table" {
  expect read_with(each(" ", "\t"), [
    each("$ORIGIN luna.example.", "Name\tTTL\tType\tValue", "Name\tTTL\tType\tValue\tNotes"),
    "@→3600→A→{old_ip}",
    `@→3600→TXT→( "v=spf1 "→; who may send`,
    `→→"mx -all" )→; strict`,
    "@→3600→MX→10 mx.post.example.",
  ]) == with_spf.map(record => "@ 3600 {record}")
}

test "and text still wraps inside open quotes" {
  expect read_with("\t", [
    "Name→Type→Value",
    "@→A→{old_ip}",
    `@→TXT→"v=spf1 `,
    `mx -all"`,
    "@→MX→10 mx.post.example",
  ]) == with_spf.map(record => "@ - {record}")
}

test "so does a note that a spreadsheet put in quotes" {
  expect read_with("\t", ["Name→Type→Value→Notes→TTL", `@→MX→0 luna.example→"old`, `host"→86400`])
    == ["@ 86400 MX 0 luna.example."]
}
