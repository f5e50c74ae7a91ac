// Whoever loads an export has to be told of the rows that it lacks.
import ../fixtures { domain, old_ip }
import ../reading/paste
import ../writing/instructions
import ../writing/listing
import ./job { Job }
import ./jobs { leaving_out_unread, pasted, plan_for }
import ./verdict

fn exports(job: Job) -> List<Text> {
  made = plan_for(job)
  [instructions.as_text(made, 0), listing.zone_file(made), listing.old_zone_file(made)]
}

fn notice(job: Job) -> Text { verdict.of(:ready(plan_for(job))).detail }

const live_rows = [
  "Type|Name|Value|TTL|Status",
  "A|@|{old_ip}|3600|Active",
  "MX|@|10 mx.post.example|3600|Active",
]

test "a row that's left out is counted in the notice, and quoted in each export" {
  job = leaving_out_unread(pasted([live_rows.join("\n"), "MX|@|20 old.post.example|3600|Disabled"]))
  for text in exports(job) {
    expect text.contains("MX\t@\t20 old.post.example\t3600\tDisabled\n")
  }

  expect notice(job).contains("1 row is left out, and the plan doesn't protect it.")

  reading = paste.read(exports(job)[1], domain)
  expect reading.records().size == 2 and reading.unread == []
}

test "with none left out, nothing is added, even if one was before" {
  job = Job { ..pasted([live_rows.join("\n")]), left_out: ["My records"] }
  for text in exports(job) + [notice(job)] { expect not text.contains("left out") }
}
