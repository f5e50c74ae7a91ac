// A panel may keep a record that's switched off, which no name server gives out.
import ../fixtures { domain, old_ip }
import ./paste

// How many records there are, and the line and the trouble of each unread row.
fn outcome(pasted: Str) -> (Int, List<Text>) {
  reading = paste.read(pasted, domain)
  troubles = reading.unread.map(unread => "{unread.row.first_line} {unread.trouble.name}")
  (reading.records().size, troubles)
}

fn with_heading(heading: Str) -> Text {
  [
    "Type|Name|Value|TTL|{heading}",
    "A|@|{old_ip}|3600|Active",
    "MX|@|10 mx.post.example|3600|Active",
    "MX|@|20 old.post.example|3600|Disabled",
  ].join("\n").replace("|", "\t")
}

test "a row whose status is Disabled is unread, unless that's a proxy's status" {
  expect outcome(with_heading("Status")) == (2, ["4 switched_off"])
  expect outcome(with_heading("Proxy status")) == (3, [])
}
