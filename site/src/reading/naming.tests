// A panel may leave the domain's own name empty, and a zone file leaves out that of the row above.
import random
import ../fixtures { domain, old_ip }
import ./paste
import ./readings { read_in_zone, read_back }
import ./tables { Sample }

// The unread rows whose notice says to type @.
fn count_asking(pasted: Str) -> Int {
  paste.read(pasted, domain).unread.count(unread => unread.reason().contains("type @ as its name"))
}

test "an empty name isn't taken from the row above, in a table copied a cell to a line" {
  (heading, cell, ttl) = each(("Actions", "Edit", "-"), ("TTL", "3600", "3600"))
  above = "Name\nType\nValue\n{heading}\n@\nA\n{old_ip}\n{cell}"
  pasted = "{above}\n\nMX\n10 mx.post.example\n{cell}"
  expect read_back([pasted]) == ["@ {ttl} A {old_ip}", "unread 10–12: bad_name"]
    and count_asking(pasted) == 1
  expect read_back([pasted.replace("\n\n", "\n@\n")])[1..] == ["@ {ttl} MX 10 mx.post.example."]
}

test "an empty name isn't taken from the note above, if a blank line is in the name's place" {
  pasted = "Name\nType\nValue\nNote\nwww\nA\n{old_ip}\nweb\n\nMX\n10 mx.post.example\nmail"
  expect read_back([pasted]) == ["www - A {old_ip}", "unread 10–12: bad_name"]
    and count_asking(pasted) == 1
}

test "a TTL isn't taken for an empty name" {
  pasted = "A\t\t3600\t{old_ip}\nMX\t\t3600\tmx.post.example\t10"
  expect read_back([pasted]) == ["@ 3600 A {old_ip}", "unread 2: unclear_name"]
    and count_asking(pasted) == 1
}

test "a table's row with an empty name isn't taken for a zone file's" {
  pasted = """
    Name    Type   Value
    @       MX     10 mx.post.example
    www     A      203.0.113.10
            TXT    "v=spf1 include:post.example -all"
    """

  expect read_back([pasted])[2..] == ["unread 4: unclear_name"] and count_asking(pasted) == 1
}

test "CSV rows with empty names are the domain's" {
  expect read_back([
    ",A,3600,{old_ip}",
    ",MX,3600,10 mx.post.example",
    ",TXT,3600,v=spf1 include:post.example -all",
  ])
    == [
      "@ 3600 A {old_ip}",
      "@ 3600 MX 10 mx.post.example.",
      "@ 3600 TXT v=spf1 include:post.example -all",
    ]
}

test "a zone file's indented text has the name of the row above, though it has no quotes" {
  (row, expected) = each(("  3600", "@"), ("2024", "2024"))
  expect read_in_zone(["@ MX 10 mx.post.example.", "{row} IN TXT MS=ms12345678"])[1..]
    == ["{expected} 3600 TXT MS=ms12345678"]
}

// What follows draws tables in which one row's name is empty.

type Layout = tabs | commas | bars | gaps | aligned | stacked | stacked_with_blanks

fn written(cells: [Text], layout: Layout) -> Text {
  match layout {
    :tabs => cells.join("\t")
    :commas => cells.join(",")
    :bars => cells.join(" | ")
    :gaps => cells.join("  ")
    :aligned => cells.map(cell => cell.pad_end(max(8, cell.size + 2))).join("").trim_end()
    :stacked => cells.filter(cell => not cell.is_empty()).join("\n")
    :stacked_with_blanks => cells.join("\n")
  }
}

const guessable = [
  "Name Type Value",
  "Name TTL Type Value",
  "Name Type TTL Value Actions",
  "Name Type Value TTL",
  "Name Type Priority Value TTL",
  "Name Type Value Priority",
  "Type Name Value",
  "Type Name TTL Value",
  "Type Name Value TTL",
  "Type Name Value Actions",
  "Type Name TTL Value Priority",
  "Type Name Priority Value TTL",
  "Type Name Value Status",
]

test "a panel's empty name is the domain's, or its row is unread and says to type @" {
  var rng = random.new(u64(each(0..20_000)))
  has_header = rng.below(3) > 0
  layout = Layout.all[rng.below(if has_header { 7 } else { 5 })]
  headings = if has_header {
    tables.headings(edit rng, ["TTL", "Priority", "Actions", "Status", "ID"])
  } else {
    guessable[rng.below(guessable.size)].words().list()
  }

  var samples: List<Sample> = [tables.sample(edit rng, "www"), tables.sample(edit rng, "shop")]
  at = rng.below(3)
  samples.insert(at, tables.sample(edit rng, "@"))
  var rows = List<Text>()
  if has_header {
    rows.push(written(headings.map(heading => Text(heading)), layout))
  }

  for i, sample in samples { rows.push(written(sample.cells(headings, i + 1), layout)) }

  // Only a table that's read in full when it has the @ is judged.
  expected = samples.map(sample => sample.expected(headings))
  if read_back([rows.join("\n")]) != expected { return }
  samples[at].name = ""
  rows[at + Int(has_header)] = written(samples[at].cells(headings, at + 1), layout)
  pasted = rows.join("\n")
  found = read_back([pasted])
  is_settled = has_header and layout is :tabs | :commas
  if found == expected or is_settled {
    expect (pasted, found) == (pasted, expected)
    return
  }

  others = expected[..at] + expected[at + 1..]
  expect (pasted, found[..found.size - 1], count_asking(pasted)) == (pasted, others[..], 1)
}

test "a zone file's indented row has the name of the row above" {
  var rng = random.new(u64(each(0..100)))
  sample = tables.sample(edit rng, "shop")
  headings = each("", "TTL", "Class", "TTL Class", "Class TTL").words().list() + ["Type", "Value"]
  divider = each(" ", "\t", "   ")
  row = each("  ", "\t") + sample.cells(headings, 1).join(divider)
  above = each("$ORIGIN {domain}.\nshop A 192.0.2.9", "shop IN A 192.0.2.9")
  expect (row, read_back([above, row])[1..]) == (row, [sample.expected(headings)][..])
}

test "below a table, an indented row has the name of the row above or is unread" {
  header = each("Name\tType\tValue", "ID\tName\tType\tValue", "Name  Type  Value")
  row = each("\t", "  ") + each("", "3600\t", "IN\t") + each("MX\t10 mail", "TXT\tid=7")
  found = read_back([header, "shop IN A 192.0.2.9", row])
  expect (row, found[1].starts_with("shop") or found[1].starts_with("unread 3:")) == (row, true)
}

test "a name that could pass for another cell is still read, if nothing suggests an empty one" {
  (name, start) = (each("www", "2024", "edit", "_dmarc"), each("", "\t", "  "))
  (pasted, expected) = each(
    ("{start}A\t@\t{old_ip}\n{start}TXT\t{name}\thello world\t60", "60 TXT hello world"),
    ("{start}A @ {old_ip}\n{start}TXT {name} \"hello\" 60", "60 TXT hello"),
    ("A\t@\t{old_ip}\nA\t{name}\t192.0.2.9", "- A 192.0.2.9"),
    ("A @ {old_ip}\nA {name} 192.0.2.9", "- A 192.0.2.9"),
    (
      "Name\nType\nPriority\nValue\nTTL\n@\nA\n{old_ip}\n60\n{name}\nA\n192.0.2.9\n60",
      "60 A 192.0.2.9",
    ),
    ("Name\nType\nValue\nNote\n@\nA\n{old_ip}\nweb\n{name}\nA\n192.0.2.9", "- A 192.0.2.9"),
    ("Name\tType\tValue\n\t@\tA\t{old_ip}\n\t{name}\tA\t192.0.2.9", "- A 192.0.2.9"),
  )

  expect (pasted, read_back([pasted])[1..]) == (pasted, ["{name} {expected}"][..])
}

test "a name that's also a type isn't lost when the rest of its row is wrong" {
  (row, trouble) = each(
    ("spf A 192.0.2", "bad_address"),
    ("spf CNAME a..b", "bad_target"),
    ("txt 60 IN MX mail", "bad_mail"),
  )
  expect read_in_zone([row]) == ["unread 4: {trouble}"]
}

expect read_back(["Name\tType\tValue", "{each("-", "--")}\tMX\t10 mail"])
  == ["unread 2: unclear_name"]
