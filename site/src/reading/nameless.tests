// A panel may leave the domain's own name empty, and a zone file leaves out that of the row above.
import ../fixtures { domain, old_ip }
import ./paste
import ./readings { in_zone, read_back }

// The unread rows whose notice says to type @.
fn count_asking(pasted: Str) -> Int {
  paste.read(pasted, domain).unread.count(unread => unread.reason().contains("type @ as its name"))
}

test "an empty name isn't taken from the row above, in a table copied a cell to a line" {
  (heading, cell, ttl) = each(("Actions", "Edit", "-"), ("TTL", "3600", "3600"))
  above = "Name\nType\nValue\n{heading}\n@\nA\n{old_ip}\n{cell}"
  pasted = "{above}\n\nMX\n10 mx.post.example\n{cell}"
  expect read_back([pasted]) == ["@ {ttl} A {old_ip}", "unread 10–12"] and count_asking(pasted) == 1
  expect read_back([pasted.replace("\n\n", "\n@\n")])[1..] == ["@ {ttl} MX 10 mx.post.example."]
}

test "nor is a TTL taken for it" {
  pasted = "A\t\t3600\t{old_ip}\nMX\t\t3600\tmx.post.example\t10"
  expect read_back([pasted]) == ["@ 3600 A {old_ip}", "unread 2"] and count_asking(pasted) == 1
}

test "nor is a table's row taken for a zone file's" {
  pasted = """
    Name    Type   Value
    @       MX     10 mx.post.example
    www     A      203.0.113.10
            TXT    "v=spf1 include:post.example -all"
    """

  expect read_back([pasted])[2..] == ["unread 4"] and count_asking(pasted) == 1
}

test "CSV rows with empty names are the domain's" {
  expect read_back([
    ",A,3600,{old_ip}",
    ",MX,3600,10 mx.post.example",
    ",TXT,3600,v=spf1 include:post.example -all",
  ])
    == [
      "@ 3600 A {old_ip}",
      "@ 3600 MX 10 mx.post.example.",
      "@ 3600 TXT v=spf1 include:post.example -all",
    ]
}

test "a zone file's indented text has the name of the row above, though it has no quotes" {
  (row, expected) = each(("  3600", "@"), ("2024", "2024"))
  expect in_zone(["@ MX 10 mx.post.example.", "{row} IN TXT MS=ms12345678"])[1..]
    == ["{expected} 3600 TXT MS=ms12345678"]
}
