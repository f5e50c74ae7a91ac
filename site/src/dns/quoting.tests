fn unquoted(written: Str) -> Text? { Text((try unquote(written)).utf8_lossy()) }

expect unquoted(`"v=spf1 " "a"  " -all"`) == "v=spf1 a -all"
expect unquoted(`"say \"ciao\" \\ caf\195\169\;"`) == `say "ciao" \ café;`
expect unquoted(`""`) == ""

test "a damaged value is refused" {
  expect unquoted(each(`"open`, `"a" b`, `"a\"`, `"\256"`, `"\999"`, `"\12"`)) is none
}

test "pieces are told apart, with or without a space between them" {
  expect pieces(`"a b""\195\169" ""`)?.map(piece => Text(piece.utf8_lossy())) == ["a b", "é", ""]
  expect pieces(each(`"open`, `"a" b`)) is none
}

expect quote(`say "ciao" \ café`) == `"say \"ciao\" \\ caf\195\169"`
expect quote("") == `""`

test "a piece ends after 255 bytes, and an escape counts as one" {
  full = "a".repeat(254)
  expect quote("{full}\"") == "\"{full}\\\"\""
  expect quote("{full}é") == "\"{full}\\195\" \"\\169\""
}
