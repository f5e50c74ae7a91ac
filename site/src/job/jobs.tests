// Short ways to plan a move of luna.example from a paste, as the page does.
import ../fixtures { domain, full, new_ip, old_ip, zone_start }
import ../moving/plan { Plan }
import ../writing/instructions
import ../writing/listing
import ../writing/panel
import ./job { Job, Mark }
import ./survey { Obstacle }

// A | stands for a tab.
pub fn pasted(lines: [Str]) -> Job {
  Job { domain, paste: lines.join("\n").replace("|", "\t"), old_server: old_ip, new_server: new_ip }
}

// The rows, in a zone file that has the website's address.
pub fn in_zone(rows: [Str]) -> Job { pasted([zone_start, "@ IN A {old_ip}", rows.join("\n")]) }

pub const stale_rows = """
  @ NS ns1.stale.example.
  @ NS ns2.stale.example.
  @ A 203.0.113.10
  www CNAME @
  @ MX 10 mx.post.example.
  @ TXT "v=spf1 include:post.example -all"
  """

pub const fresh_rows = """
  @ NS ns1.fresh.example.
  @ NS ns2.fresh.example.
  @ A 198.51.100.7
  www A 198.51.100.7
  @ MX 0 @
  @ TXT "v=spf1 a mx ~all"
  """

pub fn with_new_name_servers(job: Job, new_paste: Str = "") -> Job {
  name_servers = "ns1.fresh.example, ns2.fresh.example"
  Job { ..job, changes_name_servers_of: domain, name_servers, new_paste }
}

// A change of name servers, from a panel with the first rows to one with the second.
pub fn between(old_rows: Str, new_rows: Str) -> Job {
  with_new_name_servers(pasted([zone_start, old_rows]), "{zone_start}\n{new_rows}")
}

pub const leftover_rows = """
  $ORIGIN luna.example.
  $TTL 3600
  @ A 203.0.113.10
  www CNAME @
  @ MX 10 mx.post.example.
  oldmenu A 203.0.113.10
  cpanel A 203.0.113.10
  """

pub fn marking(job: Job, retired: [Str]) -> Job {
  Job { ..job, marks: retired.map(name => Mark { domain, name: full(name) }) }
}

pub fn leaving_out_unread(job: Job) -> Job {
  Job { ..job, left_out: survey.of(job).old_panel.unread.map(unread => unread.row.text) }
}

pub fn obstacle(job: Job) -> Obstacle? {
  if survey.of(job).outcome is :blocked(found) { found } else { none }
}

pub fn plan_for(job: Job) -> Plan {
  :ready(made) = survey.of(job).outcome else panic("there's no plan")
  made
}

pub fn titles(made: Plan) -> List<Text> {
  made.steps.map(step => instructions.title(step.task, made.move))
}

pub fn listed(made: Plan) -> List<Text> {
  listing.list(made).map(row => "{row.fields.name} {row.fields.kind} {row.fields.value}")
}

// Each edit of a step, as in "Add mail A 203.0.113.10".
pub fn edits(made: Plan, index: Int) -> List<Text> {
  instructions.edits(made, index).map(change => {
    fields = panel.of(change.record(), domain)
    "{change.verb()} {fields.name} {fields.kind} {fields.value}"
  })
}
