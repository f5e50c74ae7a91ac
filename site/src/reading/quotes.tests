expect without_comment(`"a;b" "c\";" ; note`) == `"a;b" "c\";" `
expect has_open_quote(`"a" "b\"`) and not has_open_quote(`"a\\"`)
expect has_open_bracket(`( ")"`) and not has_open_bracket(`"(" ( )`)
expect split(`a|"b|c"|`, '|') == ["a", `"b|c"`, ""]

test "a line break is only joined among quoted pieces that brackets enclose" {
  expect join_bracketed("a\n( \"b\n\"\n\"c\" )\nd") == "a\n( \"b\n\" \"c\" )\nd"
  pieces = "\"a\"\n\"b\""
  row = each("( {pieces}", "{pieces} )", "\"(\" {pieces} )", "( {pieces} ; )", "( a\nb )")
  expect join_bracketed(row) == row
}
