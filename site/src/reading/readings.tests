// A short way to say what was made of a paste.
import ../dns/names
import ../fixtures { domain, old_ip, zone_start }
import ./paste

// Each record, as in "@ 3600 MX 10 mail.luna.example.", and then each unread row's lines and
// trouble, as in "unread 4–5: bad_quotes".
pub fn read_back(lines: [Str]) -> List<Text> {
  reading = paste.read(lines.join("\n"), domain)
  listed = reading.records().map(record => {
    ttl = if record.ttl is some(seconds) { "{seconds}" } else { "-" }
    "{names.shorten(record.name, domain)} {ttl} {record.value.kind()} {record.value.for_panel()}"
  })

  listed + reading.unread.map(unread => "unread {unread.row.line_range()}: {unread.trouble.name}")
}

// What's made of these rows, below the three lines that start a zone file.
pub fn read_in_zone(rows: [Str]) -> List<Text> {
  found = read_back([zone_start, "@ A {old_ip}", rows.join("\n")])
  expect found[0] == "@ 3600 A {old_ip}"
  found[1..]
}

// A → stands for the divider.
pub fn read_with(divider: Str, lines: [Str]) -> List<Text> {
  read_back([lines.join("\n").replace("→", divider)])
}
