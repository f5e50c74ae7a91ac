expect without_comment(`"a;b" "c\";" ; note`) == `"a;b" "c\";" `
expect has_open_quote(`"a" "b\"`) and not has_open_quote(`"a\\"`)
expect has_open_bracket(`( ")"`) and not has_open_bracket(`"(" ( )`)
expect split(`a|"b|c"|`, '|') == ["a", `"b|c"`, ""]
expect join_bracketed("a\n( \"b\n\"\nc )\nd") == "a\n( \"b\n\" c )\nd"
expect join_bracketed(each("( a\nb", "a\nb )", "\"(\" a\nb )", "( a\nb ; )")).has('\n')
