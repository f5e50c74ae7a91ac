// A note in a panel's table changes nothing in the plan.
import ../fixtures { old_ip }
import ./job { Job }
import ./jobs { listed, pasted, plan_for, titles }
import ./verdict

test "a bracket in a note doesn't take mail from its provider" {
  paste = each(
    """
      ID;Name;Type;Value;TTL;Notes
      1;@;A;203.0.113.10;3600;
      2;@;MX;10 mx.post.example;3600;paid mail (renews in May
      3;www;A;203.0.113.10;3600;
      """,
    """
      Name;Type;Value;TTL;Notes
      ;A;203.0.113.10;3600;
      ;MX;10 mx.post.example;3600;paid mail (renews in May
      www;A;203.0.113.10;3600;
      """,
    """
      Name;Type;Value;TTL;Notes
      @;A;203.0.113.10;3600;
      @;MX;10 mx.post.example;3600;paid mail (renews in May
      www;A;203.0.113.10;3600;
      """,
  )

  made = plan_for(pasted([paste]))
  expect listed(made).filter(row => row.contains(" MX ")) == ["@ MX 10 mx.post.example."]
  expect listed(made).size == 3 and made.stages[0].all(record => record.ttl == 3600)
  expect made.steps.size == 7 and titles(made).has("Wait 1 hour")
  for index in 0..7 {
    expect not jobs.edits(made, index).any(change => change.contains(" MX "))
  }

  notice = verdict.of(:ready(made))
  expect notice.tone == :clear and notice.detail.contains("to mx.post.example.")
}

test "a semicolon in a note doesn't cut the wait short" {
  job = pasted([
    "Name|Type|Value|Notes|TTL",
    "@|MX|0 luna.example|old host (2019; cheap)|86400",
    "",
    "@|A|{old_ip}||300",
  ])

  expect titles(plan_for(job))[2] == "Wait 1 day"
}

test "an inch mark in a note doesn't cut the wait short, where bars divide the columns" {
  paste = """
    | Name | Type | Value | Notes | TTL |
    | @ | A | 203.0.113.10 | | 300 |
    | @ | MX | 0 luna.example | the 12" offer | 86400 |
    """
  expect titles(plan_for(Job { ..pasted([]), paste }))[2] == "Wait 1 day"
}
