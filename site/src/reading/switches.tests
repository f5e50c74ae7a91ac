// A panel may keep a record that's switched off, which no name server gives out.
import ../fixtures { domain, old_ip }
import ./paste

// How many records there are, and the line and the trouble of each unread row.
fn outcome(pasted: Str) -> (Int, List<Text>) {
  reading = paste.read(pasted, domain)
  troubles = reading.unread.map(unread => "{unread.row.first_line} {unread.trouble.name}")
  (reading.records().size, troubles)
}

fn with_heading(heading: Str) -> Text {
  [
    "Type|Name|Value|TTL|{heading}",
    "A|@|{old_ip}|3600|Active",
    "MX|@|10 mx.post.example|3600|Active",
    "MX|@|20 old.post.example|3600|Disabled",
  ].join("\n").replace("|", "\t")
}

test "a row whose status is Disabled is unread, unless that's a proxy's status" {
  expect outcome(with_heading("Status")) == (2, ["4 switched_off"])
  expect outcome(with_heading("Proxy status")) == (3, [])
}

const dividers = ["\t", ",", ";", "  ", " | ", "\n"]
const samples = [("A", old_ip), ("TXT", "id=7"), ("CAA", "0 issue ca.example")]

fn table_of(rows: [List<Text>], divider: Str) -> Text {
  rows.map(cells => cells.join(divider)).join("\n")
}

fn troubles_in(pasted: Str) -> List<Text> {
  paste.read(pasted, domain).unread.map(unread => Text(unread.trouble.name))
}

test "a row is unread just when its own switch is off, however the table is laid out" {
  (heading, on, cell, is_off) = each(
    ("Status", "Active", "Disabled", true),
    ("STATUS", "Enabled", "inactive", true),
    ("State", "On", "PAUSED", true),
    ("state", "On", "Off", true),
    ("Enabled", "Yes", "No", true),
    ("ACTIVE", "Yes", "no", true),
    ("Status", "Active", "Active", false),
    ("Enabled", "Yes", "Yes", false),
  )

  (kind, value) = samples[each(0..samples.size)]
  (proxy, proxied) = (each("Proxy status", "Status (proxy)", "Proxied"), each("On", "Off", "No"))
  var rows: List<List<Text>> = [
    ["Type", "Name", "Value", proxy, "TTL"],
    ["A", "shop", old_ip, proxied, "60"],
    [kind, "no", value, proxied, "60"],
    ["A", "www", old_ip, proxied, "60"],
  ]

  at = each(0..=5)
  for i, word in [heading, on, cell, on] { rows[i].insert(at, word) }
  pasted = table_of(rows, dividers[each(0..dividers.size)])
  expected: List<Text> = if is_off { ["switched_off"] } else { [] }
  owners = paste.read(pasted, domain).records().map(record => Text(record.name.cut('.').0))
  expect (pasted, troubles_in(pasted)) == (pasted, expected)
  expect owners.join(" ") == if is_off { "shop www" } else { "shop no www" }
}

test "a row is still switched off if an empty cell makes the others slip" {
  (kind, value) = samples[each(0..samples.size)]
  var headings: List<Text> = ["Type", "Name", "Value", "TTL", each("Note", "Proxy"), "Status"]
  var cells: List<Text> = [kind, "@", value, "60", "", "Disabled"]
  if headings.has("Note") and each(false, true) {
    headings.push("Proxied")
    cells.push("On")
  }

  if each(false, true) { headings.push("Actions") }
  cells.extend(List.filled(each(0..3), Text("Edit")))
  pasted = table_of([headings, cells], dividers[each(0..dividers.size)])
  expect (pasted, troubles_in(pasted)) == (pasted, ["switched_off"])
}

test "a proxy that's off doesn't count in a row whose last cell is empty or a button" {
  headings = each("Proxy\nStatus", "Status\nProxy")
  cells =
    headings.replace("Proxy", "Off").replace("Status", each("Active", "OK")) + each("", "\nEdit")
  expect outcome("Type\nName\nValue\n{headings}\nActions\nA\noff\n{old_ip}\n{cells}") == (1, [])
}

test "a heading that isn't a status is still read if it mentions a proxy" {
  expect outcome("Type,Name,Value (proxied),Priority\nMX,@,mail,10") == (1, [])
}

test "a badge above a table that's copied a cell to a line isn't its first heading" {
  pasted = "Active\nType\nName\nValue\nStatus\nA\n@\n{old_ip}\nDisabled\nA\nwww\n{old_ip}\nActive"
  expect outcome(pasted) == (1, ["1 not_a_record", "6 switched_off"])
}
