expect without_comment(`"a;b" "c\";" ; note`) == `"a;b" "c\";" `
expect has_open_quote(`"a" "b\"`) and not has_open_quote(`"a\\"`)
expect has_open_bracket(`( ")"`) and not has_open_bracket(`"(" ( )`)
expect split(`a|"b|c"|`, '|') == ["a", `"b|c"`, ""]
