// Through a cache, dig shows only what's left of a TTL.
import ../fixtures { old_ip }
import ../writing/instructions
import ./job { Job }
import ./jobs { pasted, plan_for, titles }

// The title of each wait, and whether its step mentions dig.
fn waits(job: Job) -> List<(Text, Bool)> {
  made = plan_for(job)
  var found = List<(Text, Bool)>()
  for index, title in titles(made) {
    text = instructions.step_text(made, index)
    explains = text.contains("dig") and text.contains("The panel has the true TTLs.")
    if title.starts_with("Wait") { found.push((title, explains)) }
  }

  found
}

fn answers(mx_ttl: Int) -> Text {
  "luna.example. 212 IN A {old_ip}\nluna.example. {mx_ttl} IN MX 0 luna.example."
}

test "the wait after dig is at least 4 hours, and says why" {
  expect waits(pasted([answers(212)])) == [("Wait 4 hours", true)]
  expect waits(pasted([answers(86_400)])) == [("Wait 1 day", true)]
}

test "the same rows in a zone file are trusted" {
  expect waits(pasted(["$ORIGIN luna.example.", answers(212)])) == [("Wait 5 minutes", false)]
}
