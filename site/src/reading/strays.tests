// Tables that were copied a cell to a line, from the paste to the records.
import random { Rng }
import ../fixtures { dkim_key, domain }
import ./paste
import ./readings { read_back }

const header = "Type\nName\nTTL\nValue\nActions"
const spf = "v=spf1 mx -all"
const verification = "google-site-verification=abc123"

test "a value's second line isn't lost to the Actions column" {
  (kind, first, second) = each(
    ("TXT", spf, verification),
    ("TXT", spf, "v=spf1 -all"),
    ("TXT", "one", "two"),
    ("TXT", "v=DKIM1; p={dkim_key()[..100]}", dkim_key()[100..]),
    ("MX", "10 mx.post.example", "20 backup"),
    ("A", "192.0.2.1", "192.0.2.2"),
    ("NS", "ns.one.example", "ns.two.example"),
  )

  expect read_back([header, kind, "@", "300", first, second, each("", "Edit")])
    == ["unread 6–10: stray_line"]
}

test "two values are both read from a stacked table, if each has its own row" {
  expect read_back([header, "TXT\n@\n300", spf, "Edit", "TXT\n@\n300", verification, "Edit"])
    == ["@ 300 TXT {spf}", "@ 300 TXT {verification}"]
}

test "a value's line isn't lost to a column before it, or to one that its type doesn't use" {
  columns = each("Note\nValue", "Value\nWeight", "Value\nPort", "Value\nTarget")
  expect read_back(["Type\nName", columns, "TXT\n@", spf, verification])
    == ["unread 5–8: stray_line"]
}

test "a value's second line isn't taken for a comment or a label, where the columns are guessed" {
  (row, trouble) = each(
    ("TXT\n@\n\"one\"\n;two", "stray_line"),
    ("AAAA\n@\n2001:db8::1\n2001:db8:", "stray_line"),
    ("AAAA\n@\n2001:db8::1\n2001:db8::", "bad_address"),
  )

  expect read_back(["Type\nName\nValue\nTTL\nActions", row, "300"]) == ["unread 6–10: {trouble}"]
}

test "a stacked table's buttons, badges and labels are passed over" {
  expect read_back([
    "Name\nType\nRouting policy\nAlias\nValue\nWeight\nTTL\nStatus\nActions",
    "@\nTXT\nSimple\nNo\n{spf}\n0\n1 Hour\nActive\nEdit Delete",
    "@\nMX\nWeighted\nNo\nmx.post.example (Priority: 10)\n-\nAuto\nPending\nModify",
  ]) == ["@ 3600 TXT {spf}", "@ - MX 10 mx.post.example."]
}

test "a stacked table's first row isn't taken for more headings" {
  expect read_back(["Value\nType\nName", spf, verification, "TXT\n@"])
    == ["@ - TXT {verification}", "unread 4: bad_name"]
  expect read_back(["Type\nName\nValue", each("mx", "URL"), "@\n10 mail", "A\n@\n192.0.2.1"])
    == ["@ - A 192.0.2.1", "unread 5: not_a_record", "unread 6: not_a_record"]
}

// What follows draws tables with their columns in any order, and follows each line of each value.

fn drawn_value(edit rng: Rng, kind: Str, mark: Int) -> Text {
  match kind {
    "A" => "192.0.2.{mark}"
    "MX" => "10 mx{mark}.post.example"
    else =>
      ["id={mark}", "\"id={mark}\"", "v=spf1 ip4:192.0.2.{mark} -all", "id{mark}"][rng.below(4)]
  }
}

// Some of these cells are empty, and leave no line in a stacked table.
fn drawn_cell(edit rng: Rng, heading: Str, kind: Str, values: [Text]) -> Text {
  match heading {
    "Type" => kind
    "Name" => "@"
    "Value" => values.join("\n")
    "TTL" => "60"
    "Actions" => ["Edit", ""][rng.below(2)]
    "Status" => "Active"
    else => ""
  }
}

test "no line of a value vanishes, however a table is laid out" {
  var rng = random.new(u64(each(0..3000)))
  extras = ["TTL", "Actions", "Status", "Priority", "Weight", "Note"].filter(_ => rng.below(3) == 0)
  var headings: List<Str> = ["Type", "Name", "Value"]
  headings.extend(extras)
  rng.shuffle(edit headings)

  divider = ["\n", "\n", "\t", "  ", " | "][rng.below(5)]
  var lines = [headings.join(divider)].map(line => line), marks = List<Int>()
  for _ in 0..=rng.below(3) {
    kind = ["A", "MX", "TXT"][rng.below(3)]
    var values = List<Text>()
    for _ in 0..=rng.below(3) {
      marks.push(101 + marks.size)
      values.push(drawn_value(edit rng, kind, 100 + marks.size))
    }

    lines.push(headings.map(heading => drawn_cell(edit rng, heading, kind, values)).join(divider))
  }

  pasted = lines.join("\n")
  reading = paste.read(pasted, domain)
  shown = reading.records().map(record => "{record.name} {record.value.for_panel()}")
    + reading.unread.map(unread => unread.row.text)
  expect (pasted, marks.filter(mark => not shown.any(text => text.contains("{mark}"))))
    == (pasted, [])
}
