// A sender that enforces a domain's MTA-STS policy only delivers to the hosts that it lists.
import ../dns/lookup
import ../dns/records { Record }
import ../fixtures { at, domain, full, new_ip, old_ip }
import ../writing/instructions
import ./job { Job }
import ./jobs { in_zone, plan_for, titles, with_new_name_servers }

const policy = `_mta-sts IN TXT "v=STSv1; id=2026"`

fn with_row(row: Str) -> Job { in_zone(["@ IN MX 0 @", row, "mta-sts IN A {old_ip}"]) }

// The titles of the steps that mention the policy.
fn warned(job: Job) -> List<Text> {
  made = plan_for(job)
  texts = List.filled_by(made.steps.size, index => instructions.step_text(made, index))
  texts.filter(text => text.contains("MTA-STS")).map(text => Text(text.cut('\n').0))
}

test "the step that renames the mail host says to add it to the MTA-STS policy first" {
  expect warned(with_row(policy)) == ["Send mail for @luna.example to mail.luna.example"]
  expect instructions.step_text(plan_for(with_row(policy)), 1)
    .contains("Add mail.luna.example to the MTA-STS policy first")
  expect warned(with_row("")) == []
}

test "the MTA-STS policy's own host stays behind, unless it's ticked" {
  var job = with_row(each(policy, ""))
  expect lookup.destination(plan_for(job).after(), full("mta-sts")) == at(old_ip)
  job.chosen[full("mta-sts")] = true
  expect lookup.destination(plan_for(job).after(), full("mta-sts")) == at(new_ip)
}

fn mail_hosts(records: [Record]) -> List<Text> {
  lookup.mail_records(records, domain).filter_map(record => record.value.target())
}

test "a step mentions MTA-STS just when there's a policy, and it changes a host of the domain's mail" {
  (row, has_policy) = each(
    (policy, true),
    (`_MTA-STS IN TXT "anything"`, true),
    (`_mta-sts.news IN TXT "v=STSv1; id=1"`, false),
    (`* IN TXT "v=STSv1; id=1"`, false),
    ("_mta-sts IN A 192.0.2.1", false),
  )

  own = each("", "@ MX 0 @", "@ MX 0 www\n@ MX 5 box", "@ MX 0 mail", "@ MX 0 mx.post.example.")
  other = each("", "news MX 0 @", "_imaps._tcp SRV 0 1 993 @", "mail CNAME @", "* MX 0 @")
  var job = in_zone(["www CNAME @", "box A {old_ip}", row, own, other])
  job.chosen[full("box")] = each(false, true)
  job.set_takes_mail(each(false, true))
  made = plan_for(job)
  for index in 0..made.steps.size {
    (were, are) = (mail_hosts(made.stages[index]), mail_hosts(made.stages[index + 1]))
    text = instructions.step_text(made, index)
    expect text.contains("MTA-STS") == (has_policy and were.sorted() != are.sorted())
    for host in are.filter(host => has_policy and not were.has(host)) {
      expect text.contains("Add {host} to the MTA-STS policy first")
    }
  }
}

test "a step gives its purpose, then the MTA-STS warning, and then which panel to edit" {
  made = plan_for(with_new_name_servers(in_zone(["@ MX 0 @", `_mta-sts TXT "v=STSv1; id=1"`])))
  expect made.steps.size == 12
  expect titles(made)[5] == "Send mail for @luna.example to mail.luna.example"
  expect instructions.reason(made.steps[5].task, made)
    == "Then mail no longer depends on the website. Edit any old record in place. Add mail.luna.example to the MTA-STS policy first, or senders that enforce it will hold their mail. Do this in the new panel."
}
