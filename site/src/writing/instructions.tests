import ../fixtures { a, changing, lasting, move_of, mx, new_ip, ns, old_ip, plan_of, txt }

test "the checklist is written out by phase, with each edit and tick" {
  zone = [Record { ..a("@", old_ip), ttl: 3600 }, Record { ..mx("@", 0, "@"), ttl: 7200 }]
  lines = as_text(plan_of(zone, move_of(["@"])), 1).lines().map(line => Text(line.trim()))
  expect lines.filter(line => not line.is_empty() and not line.ends_with(".")) == [
    "Moving luna.example from 203.0.113.10 to 198.51.100.7",
    "Ahead of the move",
    "[x] 1. Add mail.luna.example for mail",
    "Add      mail  A  203.0.113.10  (TTL 7200)",
    "[ ] 2. Send mail for @luna.example to mail.luna.example",
    "Remove   @  MX  0 luna.example.  (TTL 7200)",
    "Add      @  MX  0 mail.luna.example.  (TTL 7200)",
    "[ ] 3. Lower the TTLs to 5 minutes",
    "Set TTL  @  A  203.0.113.10  (TTL 300)",
    "[ ] 4. Wait 2 hours",
    "Moving day",
    "[ ] 5. Check that the site is ready on 198.51.100.7",
    "[ ] 6. Point luna.example at the new server",
    "Remove   @  A  203.0.113.10  (TTL 300)",
    "Add      @  A  198.51.100.7  (TTL 300)",
    "Settling in",
    "[ ] 7. Open the website, and send a test email each way",
    "[ ] 8. Put the TTLs back",
    "Set TTL  @  A  198.51.100.7  (TTL 3600)",
  ]
}

fn timed(records: [Record]) -> List<Record> { records.map(record => lasting(record, 3600)) }

test "a change of name servers is written out first, with the new panel's left-out rows" {
  zone = timed([a("@", old_ip), mx("@", 0, "post.example."), ns("@", "a.old.example.")])
  found = [a("@", new_ip), zone[1], ns("@", "a.new.example.")].map(r => Record { ..r, ttl: 60 })
  text = as_text(plan_of(zone, changing(found, left_out: [["x A 1", "2\r3"]])), 1)
  lines = text.lines().map(line => Text(line.trim())).filter(line => not line.is_empty())
  expect lines.filter(line => not line.ends_with(".") and not line.ends_with(":"))[1..15] == [
    "Changing the name servers",
    "[x] 1. Turn DNSSEC off at the registrar, if it's on",
    "[ ] 2. Make the new panel match the old one",
    "> x A 1",
    "> 2",
    "> 3",
    "Remove   @  A  198.51.100.7  (TTL 60)",
    "Add      @  A  203.0.113.10  (TTL 3600)",
    "Set TTL  @  MX  0 post.example.  (TTL 3600)",
    "[ ] 3. Change the name servers at the registrar to a.new.example, b.new.example",
    "[ ] 4. Wait 2 days",
    "Ahead of the move",
    "[ ] 5. Lower the TTLs to 5 minutes",
    "Set TTL  @  A  203.0.113.10  (TTL 300)",
  ]

  expect text.contains("Do this 2 days before step 3.")
  expect text.contains("first delete them from the new panel by hand")
  expect text.contains("Any old record that wasn't pasted, or was left out, will stop working.")
}

test "each later step that has edits says that they're in the new panel, if there is one" {
  zone = timed([a("@", old_ip), mx("@", 0, "@")])
  made = plan_of(zone, changing([]))
  for index in 4..made.steps.size {
    expect step_text(made, index).contains("in the new panel") != edits(made, index).is_empty()
  }

  expect not as_text(plan_of(zone, move_of(["@"])), 0).contains("new panel")
}

test "the panels are only said to match outright if there's no edit and no left-out row" {
  zone = timed([a("@", old_ip), mx("@", 0, "post.example.")])
  expect step_text(plan_of(zone, changing(zone)), 1).contains("The panels match, so")
  expect step_text(plan_of(zone, changing(zone, left_out: [["x"]])), 1)
    .contains("The panels match, apart from the rows below.")
  expect not step_text(plan_of(zone, changing(zone[1..])), 1).contains("panels match")
}

test "a kept MTA-STS record makes the step for mail warn of its policy" {
  policy = txt("_mta-sts", "v=STSv1; id=1")
  is_kept = each(false, true)
  wanted = changing([policy], [policy].filter(_ => is_kept))
  expect as_text(plan_of([a("@", old_ip), mx("@", 0, "@")], wanted), 0).contains("MTA-STS")
    == is_kept
}
