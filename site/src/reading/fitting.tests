// A row of another paste may have as many cells as the header above it.
import random
import ../fixtures { old_ip }
import ./readings { read_back }
import ./tables

// A | stands for a tab.
fn below(table: Str, rows: Str) -> List<Text> {
  found = read_back(["{table}\n\n{rows}".replace("|", "\t")])
  found[table.count("\n")..]
}

const with_actions = "Name|Type|Value|Actions\n@|A|203.0.113.10|Edit"

test "another paste's TTL isn't taken for text, under a table's header" {
  table = "{with_actions}\n@|MX|10 mx.post.example|Edit"
  expect below(table, "@|TXT|3600|v=spf1 include:post.example -all") == ["unread 5: other_columns"]
}

test "a zone file's IN isn't taken for a name" {
  table = "ID|Name|Type|Value\n1|@|A|{old_ip}\n2|@|MX|10 mx.post.example"
  expect below(table, "shop|IN|MX|0 luna.example.\n_dmarc|IN|TXT|\"v=DMARC1; p=reject\"")
    == ["unread 5: other_columns", "unread 6: other_columns"]
}

test "another paste's TTL isn't dropped as a button" {
  expect below(with_actions, "@|MX|0 luna.example|86400") == ["unread 4: other_columns"]
}

test "rows that fit are read, even after a blank line" {
  expect below(with_actions, "@|TXT|v=spf1 include:post.example -all|Edit\n2024|A|192.0.2.9|Edit")
    == ["@ - TXT v=spf1 include:post.example -all", "2024 - A 192.0.2.9"]
}

const layouts = [
  "Name Type Value", "Name Type Value TTL", "Name Type TTL Value", "Name TTL Type Value",
  "Name Class Type Value", "Name TTL Class Type Value", "Type Name Value", "Type Name TTL Value",
  "Type Name Value TTL", "Type Name Value TTL Actions", "Name Type Priority Value TTL",
]

test "a table keeps its rows, and a row of any shape below it is right or unread" {
  var rng = random.new(u64(each(0..20_000)))
  var headings =
    tables.headings(edit rng, ["TTL", "Priority", "Actions", "Status", "Class", "Note"])
  if rng.below(3) == 0 { headings.insert(0, "ID") }
  divider = ["\t", "\t", ","][rng.below(3)]
  own = [tables.sample(edit rng, "@"), tables.sample(edit rng, ["2024", "in", "spf"][rng.below(3)])]
  other = tables.sample(edit rng, ["shop", "_dmarc", "mx"][rng.below(3)])
  layout = layouts[rng.below(layouts.size)].words().list()
  pasted = [
    headings.join(divider),
    own[0].cells(headings, 1).join(divider),
    own[1].cells(headings, 2).join(divider) + ["", "\n"][rng.below(2)],
    other.cells(layout, 3).join(divider),
  ].join("\n")

  found = read_back([pasted])
  expect (pasted, found[..2]) == (pasted, own.map(sample => sample.expected(headings)))
  if not found[2].starts_with("unread") {
    expect (pasted, found[2..]) == (pasted, [other.expected(layout)])
  }
}

test "a table that's copied a cell to a line doesn't take a row below it for a button" {
  row = each("www CNAME @", "www,CNAME,shop", "TXT www hello")
  found = read_back(["Name\nType\nValue\nActions\n@\nA\n{old_ip}", "", row])
  expect found.any(line => line.starts_with("www") or line.starts_with("unread"))
}

// A longer run of the drawn tables found these.
test "an MX record's numbers aren't taken for its name or for each other" {
  table = each(
    "Class|Type|Name|Value|Priority\nIN|A|@|{old_ip}|",
    "Name|Type|Note|Value|Priority\n@|A||{old_ip}|",
    "Name|Type|TTL|Value|Priority\n@|A|60|{old_ip}|",
  )

  expect below(table, "shop|MX|10|mx.post.example|3600") == ["unread 4: other_columns"]
}

test "a number or a note stays in its column" {
  (heading, first, second) =
    each(("ID", "17", "3600"), ("Note", "web", "2024"), ("Note", "", "v=2"))
  expect below("Name|Type|Value|{heading}\n@|A|{old_ip}|{first}", "shop|TXT|id=7|{second}")
    == ["shop - TXT id=7"]
}
