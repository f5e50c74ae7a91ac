// Short ways to plan a move of luna.example from a paste, as the page does.
import ../fixtures { domain, new_ip, old_ip }
import ../moving/plan { Plan }
import ../writing/instructions
import ../writing/panel
import ./job { Job }
import ./survey

// A | stands for a tab.
pub fn pasted(lines: [Str]) -> Job {
  Job { domain, paste: lines.join("\n").replace("|", "\t"), old_server: old_ip, new_server: new_ip }
}

// The rows, in a zone file that has the website's address.
pub fn in_zone(rows: [Str]) -> Job {
  pasted(["$ORIGIN {domain}.", "$TTL 3600", "@ IN A {old_ip}", rows.join("\n")])
}

pub fn leaving_out_unread(job: Job) -> Job {
  Job { ..job, left_out: survey.of(job).old_panel.unread.map(unread => unread.row.text) }
}

pub fn plan_for(job: Job) -> Plan {
  :ready(made) = survey.of(job).outcome else panic("there's no plan")
  made
}

pub fn titles(made: Plan) -> List<Text> {
  made.steps.map(step => instructions.title(step.task, made.move))
}

// Each edit of a step, as in "Add mail A 203.0.113.10".
pub fn edits(made: Plan, index: Int) -> List<Text> {
  instructions.edits(made, index).map(change => {
    fields = panel.of(change.record(), domain)
    "{change.verb()} {fields.name} {fields.kind} {fields.value}"
  })
}
