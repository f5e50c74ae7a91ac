fn unstacked(paste: Str) -> List<Text> {
  unstack(paste)
    .filter(line => not line.text.is_empty())
    .map(line => { "{line.first}-{line.last} {line.text.replace("\t", "|")}" })
}

test "a row runs to the next one, even if it lacks a cell" {
  paste =
    "DNS\nHost\nType\nPriority\nValue\n\n@\nA\n192.0.2.1\n\n@\nMX\n10\nmx\nEdit\nwww\tCNAME\t@"
  expect unstacked(paste) == [
    "1-1 DNS",
    "2-5 Host|Type|Priority|Value",
    "7-9 @|A|192.0.2.1",
    "11-14 @|MX|10|mx",
    "15-15 Edit",
    "16-16 www|CNAME|@",
  ]
}

test "lines that aren't under a stacked header are left as they are" {
  expect unstacked("Name\nA\n  b \nMX") == ["1-1 Name", "2-2 A", "3-3   b ", "4-4 MX"]
}
