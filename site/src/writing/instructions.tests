import ../fixtures { a, move_of, mx, old_ip, plan_of }

test "the checklist is written out by phase, with each edit and tick" {
  zone = [Record { ..a("@", old_ip), ttl: 3600 }, Record { ..mx("@", 0, "@"), ttl: 7200 }]
  lines = as_text(plan_of(zone, move_of(["@"])), 1).lines().map(line => Text(line.trim()))
  expect lines.filter(line => not line.is_empty() and not line.ends_with(".")) == [
    "Moving luna.example from 203.0.113.10 to 198.51.100.7",
    "Ahead of the move",
    "[x] 1. Add mail.luna.example for mail",
    "Add      mail  A  203.0.113.10  (TTL 7200)",
    "[ ] 2. Send mail for @luna.example to mail.luna.example",
    "Remove   @  MX  0 luna.example.  (TTL 7200)",
    "Add      @  MX  0 mail.luna.example.  (TTL 7200)",
    "[ ] 3. Lower the TTLs to 5 minutes",
    "Set TTL  @  A  203.0.113.10  (TTL 300)",
    "[ ] 4. Wait 2 hours",
    "Moving day",
    "[ ] 5. Check that the site is ready on 198.51.100.7",
    "[ ] 6. Point luna.example at the new server",
    "Remove   @  A  203.0.113.10  (TTL 300)",
    "Add      @  A  198.51.100.7  (TTL 300)",
    "Settling in",
    "[ ] 7. Open the website, and send a test email each way",
    "[ ] 8. Put the TTLs back",
    "Set TTL  @  A  198.51.100.7  (TTL 3600)",
  ]
}
