fn value_and_ttl(line: Str) -> (Text, Text) {
  found = cells_of(guessing.guesses(line)[0])
  (found.value, found.ttl)
}

test "a TTL is found on either side of a value, but a priority isn't taken for one" {
  expect value_and_ttl(each("A @ 192.0.2.1 1 Hour Edit", "@ A 1 Hour 192.0.2.1 ; web"))
    == ("192.0.2.1", "1 Hour")
  expect value_and_ttl(each("MX @ 10 mail 600", "@ MX 600 10 mail")) == ("10 mail", "600")
  expect value_and_ttl("MX @ mail 10") == ("mail 10", "")
  expect value_and_ttl("MX @ mail (Priority: 10) DNS only Auto") == ("mail 10", "")
  expect value_and_ttl("@ SOA ns admin ( 1 2 3 4 5 )") == ("ns admin 1 2 3 4 5", "")
}

test "quoted text ends at its last quote" {
  expect value_and_ttl(`@ 60 TXT ( "a; b" "c" ) ; a "note"`) == (`"a; b" "c"`, "60")
  expect value_and_ttl(each(`TXT @ "a 5" 60`, `TXT @ 60 "a 5"`)) == (`"a 5"`, "60")
  expect value_and_ttl(`TXT @ "a" b`) fails Trouble.bad_quotes
}

test "bare text is divided only where the row's columns are" {
  expect value_and_ttl("TXT\t@\ta;  b 5\t\t600\tDelete") == ("a;  b 5", "600")
  expect value_and_ttl("@   TXT   600   a b") == ("a b", "600")
  expect value_and_ttl(`TXT @ say "hi";  there`) == (`say "hi";  there`, "")
}

test "bare text that may have another cell in it is refused" {
  expect value_and_ttl(
    each("@   TXT   600   a  b", `TXT @ say "hi";  edit`)
  ) fails Trouble.unclear_end
}

test "bare text with an unclear end is refused" {
  line = each("TXT @ v=spf1 -all 600", "TXT @ v=DMARC1; p=none 1 Hour", "TXT\t@\ta\tActive\t600")
  expect value_and_ttl(line) fails Trouble.unclear_end
}
