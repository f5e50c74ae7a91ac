// Draws panels' tables whose records are known.
import random { Rng }

pub data Sample { name: Text, kind: Text, priority: Text, value: Text, ttl: Int }

const values = [
  ("A", "", "192.0.2.1"),
  ("MX", "10", "mx.post.example."),
  ("ALIAS", "", "sites.example."),
  ("TXT", "", "v=spf1 mx -all"),
  ("TXT", "", "abc123"),
  ("TXT", "", "hello world"),
  ("TXT", "", `"id=7"`),
]

pub fn sample(edit rng: Rng, name: Str) -> Sample {
  (kind, priority, value) = values[rng.below(values.size)]
  Sample { name, kind, priority, value, ttl: [300, 3600, 86_400][rng.below(3)] }
}

// Its record, as `read_back` gives it from a row with these columns.
pub fn Sample.expected(self, headings: [Str]) -> Text {
  ttl = if headings.has("TTL") { "{@ttl}" } else { "-" }
  text = if @value.starts_with("\"") { @value.replace("\"", "") } else { @value }
  value = "{@priority} {text}".trim()
  "{if @name.is_empty() { "@" } else { @name[..] }} {ttl} {@kind} {value}"
}

pub fn Sample.cells(self, headings: [Str], number: Int) -> List<Text> {
  headings.map(heading => match heading {
    "Name" => @name
    "Type" => @kind
    "Value" => if headings.has("Priority") { @value } else { Text("{@priority} {@value}".trim()) }
    "Priority" => @priority
    "TTL" => "{@ttl}"
    "ID" => "{number}"
    "Actions" => "Edit"
    "Status" => "Active"
    "Class" => "IN"
    else => ""
  })
}

// The name comes before the value, and the other columns are anywhere.
pub fn headings(edit rng: Rng, extras: [Str]) -> List<Str> {
  var found: List<Str> = ["Name", "Value"]
  found.insert(rng.below(2), "Type")
  for extra in extras {
    if rng.below(3) == 0 { found.insert(rng.below(found.size + 1), extra) }
  }

  found
}

// Every order of three columns.
pub const orders = [[0, 1, 2], [0, 2, 1], [1, 0, 2], [1, 2, 0], [2, 0, 1], [2, 1, 0]]

pub fn csv_cell(text: Str) -> Text { "\"{text.replace(`"`, `""`)}\"" }
