// A row of another paste may have as many cells as the header above it.
import ../fixtures { old_ip }
import ./readings { read_back }

// A | stands for a tab.
fn below(table: Str, rows: Str) -> List<Text> {
  found = read_back(["{table}\n\n{rows}".replace("|", "\t")])
  found[table.count("\n")..]
}

const with_actions = "Name|Type|Value|Actions\n@|A|203.0.113.10|Edit"

test "a TTL isn't taken for text" {
  table = "{with_actions}\n@|MX|10 mx.post.example|Edit"
  expect below(table, "@|TXT|3600|v=spf1 include:post.example -all") == ["unread 5"]
}

test "a zone file's IN isn't taken for a name" {
  table = "ID|Name|Type|Value\n1|@|A|{old_ip}\n2|@|MX|10 mx.post.example"
  expect below(table, "shop|IN|MX|0 luna.example.\n_dmarc|IN|TXT|\"v=DMARC1; p=reject\"")
    == ["unread 5", "unread 6"]
}

test "a TTL isn't dropped as a button" {
  expect below(with_actions, "@|MX|0 luna.example|86400") == ["unread 4"]
}

test "rows that fit are read, even after a blank line" {
  expect below(with_actions, "@|TXT|v=spf1 include:post.example -all|Edit\n2024|A|192.0.2.9|Edit")
    == ["@ - TXT v=spf1 include:post.example -all", "2024 - A 192.0.2.9"]
}
