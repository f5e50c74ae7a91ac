// How long the wait is, from the paste to the plan.
import ../dns/records { Ttl }
import ../fixtures { old_ip }
import ./examples { Example }
import ./job { Job }
import ./jobs { obstacle, pasted, plan_for, titles }

// The waits in the plan for a paste.
fn seconds_waited(lines: [Str]) -> List<Int> {
  job = Job { ..Example.trattoria.job(), paste: lines.join("\n") }
  plan_for(job).steps
    .filter_map(step => if step.task is :wait(seconds, _) { seconds } else { none })
}

test "the wait outlasts the longer TTL of a record that's pasted twice" {
  expect seconds_waited(["@ 212 IN MX 0 @", "A @ 203.0.113.10 300", "MX @ 0 @ 86400"]) == [86_400]
}

test "a record that's pasted with no TTL is only replaced by a repeat with over 4 hours" {
  (repeat, ttl, title): (Int, Ttl?, Str) =
    each((3600, none, "Wait 4 hours"), (86_400, some(86_400), "Wait 1 day"))
  rows = "@ A {old_ip}\n@ {repeat} A {old_ip}\n@ 300 MX 10 mx.post.example."
  made = plan_for(pasted([rows]))
  expect made.before().map(record => record.ttl) == [ttl, some(300)]
  expect titles(made)[1] == title
}

test "the wait follows a TTL column that's in minutes, or that's spelled out" {
  (heading, ttl) = each(("TTL (minutes)", 1440), ("Time to live", 86_400))
  expect seconds_waited(["Type,Name,Value,{heading}", "A,@,203.0.113.10,5", "MX,@,0 @,{ttl}"])
    == [86_400]
}

test "an MX record's TTL isn't taken for its priority" {
  paste = "A @ 203.0.113.10 300\nMX @ @ 14400 10"
  expect obstacle(Job { ..Example.trattoria.job(), paste }) == :needs_mending
}
