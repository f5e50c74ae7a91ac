// A sender that enforces a domain's MTA-STS policy only delivers to the hosts that it lists.
import ../dns/lookup
import ../fixtures { at, full, new_ip, old_ip }
import ../writing/instructions
import ./job { Job }
import ./jobs { in_zone, plan_for }

const policy = `_mta-sts IN TXT "v=STSv1; id=2026"`

fn with_row(row: Str) -> Job { in_zone(["@ IN MX 0 @", row, "mta-sts IN A {old_ip}"]) }

// The titles of the steps that mention the policy.
fn warned(job: Job) -> List<Text> {
  made = plan_for(job)
  texts = List.filled_by(made.steps.size, index => instructions.step_text(made, index))
  texts.filter(text => text.contains("MTA-STS")).map(text => Text(text.cut('\n').0))
}

test "the step that renames the mail host says to add it to the policy first" {
  expect warned(with_row(policy)) == ["Send mail for @luna.example to mail.luna.example"]
  expect instructions.step_text(plan_for(with_row(policy)), 1)
    .contains("Add mail.luna.example to the MTA-STS policy first")
  expect warned(with_row("")) == []
}

test "the policy's own host stays behind, unless it's ticked" {
  var job = with_row(each(policy, ""))
  expect lookup.destination(plan_for(job).after(), full("mta-sts")) == at(old_ip)
  job.chosen[full("mta-sts")] = true
  expect lookup.destination(plan_for(job).after(), full("mta-sts")) == at(new_ip)
}
