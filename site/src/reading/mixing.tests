// Pastes that follow one another. Each has to be read as it would be by itself.
import ../dns/records { Record }
import ../fixtures { a, domain, lasting, mx, txt }
import ./paste

data Sample { text: Text, records: List<Record> }

// A panel's rows, where the domain's own name is written as `top`.
fn panel(host: Str, top: Str, is_kind_first: Bool, divider: Str, has_header: Bool) -> Sample {
  var rows: List<(Text, Text, Text, Text)> = [
    (host, "A", "192.0.2.1", "Auto"),
    (top, "MX", "10 {host}.post.example", "Auto"),
    (host, "TXT", "from {host}", "Auto"),
  ]
  if has_header { rows.insert(0, ("Name", "Type", "Value", "TTL")) }
  lines = rows.map(((name, kind, value, ttl)) => {
    (if is_kind_first { [kind, name, value, ttl] } else { [name, kind, value, ttl] }).join(divider)
  })

  Sample {
    text: lines.join("\n"),
    records: [a(host, "192.0.2.1"), mx("@", 10, "{host}.post.example."), txt(host, "from {host}")],
  }
}

fn zone_file(host: Str, divider: Str) -> Sample {
  rows = "@\tA\t192.0.2.2\nx\tA\t192.0.2.3\n\tMX\t10 in.eu".replace("\t", divider)
  records = [a(host, "192.0.2.2"), a("x.{host}", "192.0.2.3"), mx("x.{host}", 10, "in.eu.{host}")]
  Sample {
    text: "$ORIGIN {host}.{domain}.\n$TTL 60\n{rows}",
    records: records.map(record => lasting(record, 60)),
  }
}

fn dig(host: Str) -> Sample {
  Sample {
    text: "{host}.{domain}.\t90\tIN\tMX\t5 {domain}.",
    records: [lasting(mx(host, 5, "@"), 90)],
  }
}

fn samples(host: Str) -> List<Sample> {
  var found: List<Sample> = [zone_file(host, "\t"), zone_file(host, "  "), dig(host)]
  for top in ["@", "", domain] {
    for divider in ["\t", ","] {
      for is_kind_first in [false, true] {
        for has_header in [false, true] {
          found.push(panel(host, top, is_kind_first, divider, has_header))
        }
      }
    }
  }

  found
}

test "a paste is read the same, whatever is above it" {
  (above, below) = (samples("one"), samples("two"))
  (first, second) = (above[each(0..above.size)], below[each(0..below.size)])
  pasted = "{first.text}\n\n{second.text}"
  expect (pasted, paste.read(pasted, domain).records()) == (pasted, first.records + second.records)
}

test "a row with an empty name is the domain's, or else it's unread" {
  (kind, value) = each(
    ("MX", "10 mail"),
    ("MX", "10\tmail"),
    ("ALIAS", "sites.example"),
    ("TXT", "some words"),
    ("TXT", "abc123"),
    ("CAA", "0 issue ca.example"),
    ("SOA", "ns admin 1 2 3 4 5"),
  )

  row = each("\t{kind}", "{kind}\t") + "\t{value}\t3600"
  reading = paste.read("shop A 192.0.2.1\n{row.replace("\t", each("\t", ","))}", domain)
  expect reading.records()[1..].all(record => record.name == domain and record.ttl == 3600)
}
