// Through a cache, dig shows only what's left of a TTL.
import ../fixtures { old_ip }
import ../writing/instructions
import ./job { Job }
import ./jobs { pasted, plan_for, titles }

// The title of each wait, and whether its step mentions dig.
fn waits(job: Job) -> List<(Text, Bool)> {
  made = plan_for(job)
  var found = List<(Text, Bool)>()
  for index, title in titles(made) {
    text = instructions.step_text(made, index)
    explains = text.contains("dig") and text.contains("The panel has the true TTLs.")
    if title.starts_with("Wait") { found.push((title, explains)) }
  }

  found
}

fn answers(mx_ttl: Int) -> Text {
  "luna.example. 212 IN A {old_ip}\nluna.example. {mx_ttl} IN MX 0 luna.example."
}

test "the wait after dig is at least 4 hours, and says why" {
  expect waits(pasted([answers(212)])) == [("Wait 4 hours", true)]
  expect waits(pasted([answers(86_400)])) == [("Wait 1 day", true)]
}

test "rows in dig's form are trusted below an $ORIGIN" {
  expect waits(pasted(["$ORIGIN luna.example.", answers(212)])) == [("Wait 5 minutes", false)]
}

test "one row in dig's form is enough, whatever becomes of it, and no TTL changes" {
  (row, is_dig) = each(
    (`luna.example. 212 IN TXT "x"`, true),
    (`  x.luna.example.||212|in|TXT|"x"`, true),
    ("luna.example. 60 IN A {old_ip}", true),
    ("luna.example. 212 IN RRSIG A 13 2", true),
    ("post.example. 212 IN A 192.0.2.1", true),
    ("Name|TTL|Class|Type|Record\nx.luna.example.|212|IN|TXT|x", true),
    (`luna.example 212 IN TXT "x"`, false),
    (`luna.example. IN TXT "x"`, false),
    (`luna.example. IN 212 TXT "x"`, false),
    (`luna.example. 212 TXT "x"`, false),
    (`;luna.example. 212 IN TXT "x"`, false),
  )

  // With mail elsewhere, these TTLs call for no wait at all.
  host = each("@", "mx.post.example.")
  rest = "@ 212 IN A {old_ip}\n@ 212 IN MX 0 {host}"
  origin = "$ORIGIN luna.example."
  (lines, is_settled) = each(
    ([row, rest, ""], false),
    ([rest, row, "$TTL 60"], false),
    (["$TTL 60", row, "{origin}\n{rest}"], false),
    ([origin, rest, row], true),
  )

  job = jobs.leaving_out_unread(pasted(lines.map(line => line[..])))
  usual: List<(Text, Bool)> = if host == "@" { [("Wait 5 minutes", false)] } else { [] }
  expect waits(job) == if is_dig and not is_settled { [("Wait 4 hours", true)] } else { usual }
  for stage in plan_for(job).stages {
    expect stage.all(record => record.ttl == 212 or record.value is :text(_))
  }
}
