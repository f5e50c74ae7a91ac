// Which lines go on from a row. breaks.tests has the rule for whether they make one value.
import ../fixtures { old_ip }
import ./readings { read_back, read_with }

const with_spf: List<Text> = ["A {old_ip}", "TXT v=spf1 mx -all", "MX 10 mx.post.example."]

test "a zone file's brackets and comments count, even below a table" {
  expect read_with(each(" ", "\t"), [
    each("$ORIGIN luna.example.", "Name\tTTL\tType\tValue", "Name\tTTL\tType\tValue\tNotes"),
    "@→3600→A→{old_ip}",
    `@→3600→TXT→( "v=spf1 "→; who may send`,
    `→→"mx -all" )→; strict`,
    "@→3600→MX→10 mx.post.example.",
  ]) == with_spf.map(record => "@ 3600 {record}")
}

test "a table's text wraps inside open quotes" {
  expect read_with("\t", [
    "Name→Type→Value",
    "@→A→{old_ip}",
    `@→TXT→"v=spf1 `,
    `mx -all"`,
    "@→MX→10 mx.post.example",
  ]) == with_spf.map(record => "@ - {record}")
}

test "text wraps inside open quotes, even just after a gap" {
  expect read_back(["Name  Type  Value  Actions", `@  TXT  "v=spf1  a `, `mx  -all"`])
    == ["@ - TXT v=spf1  a mx  -all"]
}

test "a blank line doesn't cut text at its semicolon" {
  expect read_back(["TXT\tk\t(a; b", "", ""]) == ["k - TXT (a; b"]
}

test "a line of only a no-break space is kept inside brackets, where an empty one is passed over" {
  expect read_back([`k TXT ( "one"`, each("", " \t"), `"two" )`]) == ["k - TXT onetwo"]
  expect read_back([`k TXT ( "one"`, "\u{A0}", `"two" )`]) == ["unread 1–3: bad_quotes"]
}
