// Brackets, semicolons and quote marks in a table's notes, and in its text without quotes.
import random { Rng }
import ../fixtures { domain, old_ip }
import ./paste
import ./readings { read_back, read_with }
import ./tables

test "a note's open bracket doesn't make its row vanish into the one below" {
  expect read_back([
    "ID;Name;Type;Value;TTL;Notes",
    "1;@;MX;10 mx.post.example;3600;paid mail (renews in May",
    "2;www;A;{old_ip};3600;",
  ]) == ["@ 3600 MX 10 mx.post.example.", "www 3600 A {old_ip}"]
}

test "a note's semicolon doesn't cost its row the cells after it" {
  expect read_with("\t", [
    "Name→Type→Value→Notes→TTL",
    "@→MX→0 luna.example→old host (2019; cheap)→86400",
    "",
    "@→A→{old_ip}→→300",
  ]) == ["@ 86400 MX 0 luna.example.", "@ 300 A {old_ip}"]
}

test "text with an open bracket doesn't take in the row below" {
  expect read_with(each("\t", ","), [
    "Name→Value→Type",
    "@→{old_ip}→A",
    "note→closed :(→TXT",
    "_dmarc→v=DMARC1; p=none→TXT",
    "@→10 mx.post.example→MX",
  ])
    == [
      "@ - A {old_ip}",
      "note - TXT closed :(",
      "_dmarc - TXT v=DMARC1; p=none",
      "@ - MX 10 mx.post.example.",
    ]
}

test "a note that starts with a semicolon doesn't make its row a comment" {
  expect read_with(each("\t", ",", " | ", "  "), [
    "Notes→Name→Type→Value",
    ";) paid→@→MX→10 mx.post.example",
    "; the end",
  ]) == ["@ - MX 10 mx.post.example."]
}

test "a note that a spreadsheet put in quotes may have two lines" {
  expect read_with("\t", ["Name→Type→Value→Notes→TTL", `@→MX→0 luna.example→"old`, `host"→86400`])
    == ["@ 86400 MX 0 luna.example."]
}

test "a note's quote that's never closed doesn't take in the next table's header" {
  expect read_with(each("\t", " | ", "  "), [
    "Name→Type→Value→Notes",
    `@→MX→10 mx.post.example→"big`,
    "Name→Value→Type",
    "www→{old_ip}→A",
  ]) == ["@ - MX 10 mx.post.example.", "www - A {old_ip}"]
}

test "an inch mark doesn't take in the cells after it" {
  expect read_back([
    "| Name | Type | Value | TTL |",
    "| @ | A | {old_ip} | 3600 |",
    `| note | TXT | our 12" pizza | 3600 |`,
  ]) == ["@ 3600 A {old_ip}", `note 3600 TXT our 12" pizza`]
}

test "a lone quote mark that isn't for inches makes its row unread, if a bar follows it" {
  cells = each(`10 mx | "big | 300 | Edit`, `10 mx | "big | 300 | 12"`, `10 mx | a "b | 300 | x`)
  expect read_back(["| Name | Type | Value | Notes | TTL | Comment |", "| @ | MX | {cells} |"])
    == ["unread 2: stray_quote"]
}

test "a bar inside a pair of quotes doesn't divide cells" {
  (cell, text) = each((`"a | b"`, "a | b"), (`say "a|b"`, `say "a|b"`), ("\"a | b\nc\"", "a | bc"))
  (edge, note) = (each("", "|"), each("", `"x | y"`, `12"`))
  expect read_back([
    "{edge}Name | Type | Value | Notes{edge}",
    "{edge}k | TXT | {cell} | {note}{edge}",
  ]) == ["k - TXT {text}"]
}

test "a CSV row with a stray quote mark isn't skipped as a comment" {
  note = each(`12" offer`, `"big`, `12"; cheap`)
  expect read_back(["Name;Type;Value;Notes", ";MX;10 mx.post.example;{note}"])
    == ["unread 2: not_a_record"]
}

test "a CSV row with a stray quote mark doesn't have its note read as a record" {
  expect read_back(["Notes,Name,Type,Value", `SPF for the 12" offer,@,TXT,v=spf1`])
    == ["unread 2: stray_quote"]
}

test "two CSV rows with stray quote marks don't make one note of the row between them" {
  expect read_with(each(",", ";"), [
    "Name→Type→Value→Notes",
    `k→TXT→abc→"big`,
    "@→MX→10 mx.post.example→",
    "www→A→{old_ip}→12\"",
  ]) == ["@ - MX 10 mx.post.example.", "unread 2: not_a_record", "unread 4: not_a_record"]
}

test "text that lost its closing quote doesn't end at a note's inch mark" {
  expect read_back(["| Name | Type | Value | TTL | Notes |", `| k | TXT | "abc | 300 | 12" |`])
    == ["unread 2: stray_quote"]
}

test "a quoted CSV value keeps its divider, even in a short row" {
  expect read_back(["Name;Type;Value;Notes", `_dmarc;TXT;"v=DMARC1; p=none"`])
    == ["_dmarc - TXT v=DMARC1; p=none"]
}

test "among gaps, a note isn't taken for a comment or a piece of text in a row that lacks a cell" {
  row = each(`k  TXT  "abc"  "big"  86400`, "@  A  {old_ip}  ; cheap  86400")
  expect read_back(["Name  Type  Priority  Value  Notes  TTL", row]) == ["unread 2: unclear_note"]
}

test "a row among gaps that lacks a cell says to type a dash, which mends it" {
  header = "Name  Type  Priority  Value  Notes  TTL"
  unread = paste.read("{header}\n@  A  {old_ip}  ; cheap  86400", domain).unread
  expect unread.map(found => "{found.row.line_range()}: {found.reason()}") == [
    "2: It lacks a cell, so it's unclear which part is its note. Delete the note, or type a dash in each empty cell.",
  ]

  expect read_back([header, "@  A  -  {old_ip}  ; cheap  86400"]) == ["@ 86400 A {old_ip}"]
}

test "a row among gaps that lacks a cell doesn't take in the line below" {
  header = "Name  Type  Value  Notes  Comment"
  expect read_back([header, "@  A  {old_ip}  12\"  ", "shop MX10 luna.example."])
    == ["unread 2: bad_address", "unread 3: not_a_record"]
}

test "a zone file's row that's commented out doesn't come back as a note's" {
  expect read_with("\t", ["Notes→Name→Type→Value", ";old→3600→A→{old_ip}"])
    == ["unread 2: other_columns"]
}

test "a note's semicolon doesn't start a comment in a CSV row of several lines" {
  key = "v=DKIM1; p={fixtures.dkim_key()}"
  expect read_back(["Notes,Name,Type,Value", "old; cheap,k,TXT,\"{key[..99]}", "{key[99..]}\""])
    == ["k - TXT {key}"]
}

// What follows draws tables whose records are known, and writes notes in them.

const dividers = ["\t", ",", ";", " | ", "|", "  "]
const marks = ["(", ")", ":(", "(2019", ";", "a; b", "(x; y)", "old host", "#1", "SPF for"]

fn scribble(edit rng: Rng, scraps: [Str]) -> Text {
  var text = ""
  for _ in 0..=rng.below(3) {
    text += scraps[rng.below(scraps.size)] + ["", " "][rng.below(2)]
  }

  text.trim()
}

// A table's lines, and what `read_back` should give for each.
data Drawn { lines: List<Text> = [], answers: List<Text?> = [] }

fn Drawn.add(edit self, line: Str, answer: Text? = none) {
  @lines.push(line)
  @answers.push(answer)
}

fn Drawn.expected(self) -> List<Text> {
  @answers.filter_map(answer => answer).sorted_by(answer => answer.starts_with("unread"))
}

// Notes and text without quotes are made of `scraps`. The columns are in any order. A rough table
// may have empty cells, and no bars at its edges.
fn drawn_table(edit rng: Rng, divider: Str, scraps: [Str], is_rough: Bool = false) -> Drawn {
  var headings = tables.headings(edit rng, ["TTL", "ID", "Actions", "Notes", "Comment"])
  rng.shuffle(edit headings)
  has_spare = headings.any(heading => heading is "ID" | "Notes" | "Comment")
  edge = if divider.has('|') and not (is_rough and rng.below(2) == 0) { "|" } else { "" }
  header = edge + headings.join(divider) + edge

  var drawn = Drawn {}
  drawn.add(header)
  for number, name in ["@", "shop", "_dmarc"] {
    var sample = tables.sample(edit rng, name)
    if sample.kind == "TXT" and rng.below(2) == 0 {
      text = scribble(edit rng, scraps)
      sample.value = if text.starts_with("\"") { "a {text}!" } else { "{text}!" }
    }

    // Gaps can't set text without quotes apart from a note or an ID, whatever is in them.
    if divider == "  " and has_spare and sample.kind == "TXT" { sample.value = `"id=7"` }
    var cells = sample.cells(headings, number + 1)
    for at, heading in headings {
      if heading is "Notes" | "Comment" { cells[at] = scribble(edit rng, scraps) }
      if divider == ";" and cells[at].has(';') { cells[at] = tables.csv_cell(cells[at]) }

      // Among gaps, an empty cell can make a name or a TTL of another, whatever the notes say.
      may_be_empty = if heading is "Notes" | "Comment" {
        divider != "  " or not headings.has("ID")
      } else {
        divider != "  " and cells[at] == "@"
      }

      if is_rough and may_be_empty and rng.below(3) == 0 { cells[at] = "" }
    }

    drawn.add(edge + cells.join(divider) + edge, sample.expected(headings))
    for _ in 0..rng.below(3) {
      match rng.below(4) {
        0 => drawn.add("")
        1 => drawn.add(header)
        2 => drawn.add("shop MX10 luna.example.", "unread {drawn.lines.size + 1}: not_a_record")
        else => {
          drawn.add("")
          drawn.add(["-----", "; the end"][rng.below(2)])
        }
      }
    }
  }

  drawn
}

test "each row gives its own record, whatever brackets and semicolons its notes and text have" {
  var rng = random.new(u64(each(0..5000)))
  divider = dividers[rng.below(dividers.size)]
  drawn = drawn_table(edit rng, divider, marks)
  pasted = drawn.lines.join("\n")
  expect (pasted, read_back([pasted])) == (pasted, drawn.expected())
}

const quote_marks = [`12"`, `"`, `"big`, `a "b`, `"hi"`, `\`]

test "in a rough table with quote marks too, each row gives its own record or is unread" {
  var rng = random.new(u64(each(0..10_000)))
  divider = dividers[rng.below(dividers.size)]
  drawn = drawn_table(edit rng, divider, marks[..] + quote_marks, is_rough: true)
  pasted = drawn.lines.join("\n")
  unread = paste.read(pasted, domain).unread.map(found => found.row)
  var expected = List<Text>()
  for at, answer in drawn.answers {
    is_unread = unread.any(row => row.first_line <= at + 1 <= row.last_line)
    if answer is some(record) and not is_unread { expected.push(record) }
  }

  expect (pasted, read_back([pasted]).filter(line => not line.starts_with("unread")))
    == (pasted, expected)
}
