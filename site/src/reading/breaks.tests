// Text values that have line breaks in them, from the paste to the records.
import ../fixtures { dkim_key, domain }
import ./paste

// Gives each text record, and then the lines of each unread row.
fn read_back(lines: [Str]) -> List<Text> {
  reading = paste.read(lines.join("\n"), domain)
  texts = reading.records().filter(record => record.value is :text(_))
  texts.map(record => record.value.for_panel())
    + reading.unread.map(unread => "unread {unread.row.first_line}-{unread.row.last_line}")
}

const panel = "Record name\tType\tValue\tTTL\nluna.example\tA\t203.0.113.10\t300\nluna.example\tMX\t10 mx.post.example\t300"
const export = "Name,Type,Value,TTL\n@,A,203.0.113.10,300\n@,MX,10 mx.post.example,300"
const zone = "$ORIGIN luna.example.\n@ 300 IN A 203.0.113.10\n@ 300 IN MX 10 mx.post.example."

const spf = "v=spf1 mx -all"
const verification = "google-site-verification=abc123"

// A row of the panel's table, with each piece quoted on a line of its own.
fn row_of(name: Str, pieces: [Str]) -> Text { "{name}\tTXT\t\"{pieces.join("\"\n\"")}\"\t300" }

test "two values in one row of a table aren't glued together" {
  lines = [panel, row_of(domain, [spf, verification])]
  expect read_back(lines) == ["unread 4-5"]
  expect paste.read(lines.join("\n"), domain).records().map(record => record.value.kind())
    == ["A", "MX"]
}

test "a row for each value gives a record for each" {
  lines = [panel, row_of(domain, [spf]), row_of(domain, [verification])]
  expect read_back(lines) == [spf, verification]
  expect paste.read(lines.join("\n"), domain)
    .records()
    .all(record => record.name == domain and record.ttl == 300)
}

test "two values in one CSV cell aren't glued together" {
  expect read_back([export, "@,TXT,\"{spf}", "{verification}\",300"]) == ["unread 4-5"]
}

test "a zone file's pieces are joined inside brackets, or on one line" {
  expect read_back([zone, `@ 300 IN TXT ( "v=spf1 mx "`, `  "-all" )`]) == [spf]
  expect read_back([zone, `@ 300 IN TXT "v=spf1 mx "`, `  "-all"`]) == ["unread 4-5"]
  expect read_back([zone, `@ 300 IN TXT "v=spf1 mx " "-all"`]) == [spf]
}

test "a piece of exactly 255 bytes goes on to the next line" {
  expect read_back([panel, row_of(domain, ["a".repeat(255), "bc"])]) == ["a".repeat(255) + "bc"]
  expect read_back([panel, row_of(domain, ["a".repeat(each(254, 256)), "bc"])]) == ["unread 4-5"]
}

test "a key goes on to the next line, but not past its end" {
  key = "v=DKIM1; k=rsa; p={dkim_key()}"
  expect key.size == 410
  expect read_back([panel, row_of("k._domainkey", [key[..200], key[200..]])]) == [key]
  expect read_back([panel, row_of("k._domainkey", [key[..200], key[200..], "MS=ms12345678"])])
    == ["unread 4-6"]
}
