// Whoever loads an export has to be told of the rows that it lacks.
import ../fixtures { domain, old_ip }
import ../reading/paste
import ../writing/instructions
import ../writing/listing
import ./job { Job }
import ./jobs { leaving_out_unread, pasted, plan_for }
import ./verdict

fn exports(job: Job) -> List<Text> {
  made = plan_for(job)
  [instructions.as_text(made, 0), listing.zone_file(made), listing.old_zone_file(made)]
}

fn notice_detail(job: Job) -> Text { verdict.of(:ready(plan_for(job))).detail }

const live_rows = [
  "Type|Name|Value|TTL|Status",
  "A|@|{old_ip}|3600|Active",
  "MX|@|10 mx.post.example|3600|Active",
]

test "a row that's left out is counted in the notice, and quoted in each export" {
  job = leaving_out_unread(pasted([live_rows.join("\n"), "MX|@|20 old.post.example|3600|Disabled"]))
  for text in exports(job) {
    expect text.contains("MX\t@\t20 old.post.example\t3600\tDisabled\n")
  }

  expect notice_detail(job).contains("1 row is left out, and the plan doesn't protect it.")

  reading = paste.read(exports(job)[1], domain)
  expect reading.records().size == 2 and reading.unread == []
}

test "with no row left out, the exports quote nothing, even if one was left out before" {
  job = Job { ..pasted([live_rows.join("\n")]), left_out: ["My records"] }
  for text in exports(job) + [notice_detail(job)] { expect not text.contains("left out") }
}

const scraps = [
  "TXT",
  "MX",
  "@",
  "IN",
  "10",
  "\"",
  "\\",
  "(",
  ")",
  ";",
  ",",
  ",TXT,\"",
  ";TXT;\"",
  "\t",
  " ",
  "\n",
  "\n",
  "\r",
  "é",
  "\nName\nType\nData\n",
  "\nName;Type;Data\n",
  "\n@,TXT,\"one\ntwo\"\n",
  "\n@ TXT \"a\"\n\"b\"\n",
]

type Scrap = u8 where it < scraps.size

test "whatever is left out, each export quotes its lines, and a zone file reads back the same" (
  picks: List<Scrap>,
) {
  jumble = picks.map(pick => scraps[pick]).join(each("", " "))
  job = leaving_out_unread(pasted(["@ 60 IN A {old_ip}", `z 60 IN TXT "12\" pizza,TXT,"`, jumble]))
  (made, lines) = (plan_for(job), job.paste.lines())
  unread = paste.read(job.paste, domain).unread
  left_out = unread.flat_map(
    found => lines[found.row.first_line - 1..found.row.last_line].map(line => Text(line))
  )
  for index, text in exports(job) {
    mark = if index == 0 { "> " } else { "; " }
    quoted = text.split('\n').list().filter_map(line => line.strip_prefix(mark))
    expect quoted[min(1, quoted.size)..].join("\n") == left_out.join("\n").replace("\r", "\n")
  }

  for (text, records) in [
    (listing.zone_file(made), made.after()),
    (listing.old_zone_file(made), made.before()),
  ] {
    reading = paste.read(text, domain)
    expect reading.unread == []
    expect reading.records().map(r => (r.name, r.value))
      == listing.in_order(records).map(r => (r.name, r.value))
  }

  if unread.size > 1 {
    expect notice_detail(job).contains("{unread.size} rows are left out")
  }
}
