import ../fixtures { a, changing, cname, domain, move_of, mx, ns, old_ip, plan_of, soa, srv, txt }
import ../reading/paste

test "a zone file lists each name's records together, with the domain's own first" {
  zone = [
    cname("www", "@"),
    txt("@", `say "ciao"`),
    mx("@", 20, "b.example."),
    mx("@", 5, "a.example."),
    Record { ..a("@", old_ip), ttl: 600 },
  ]

  expect zone_file(plan_of(zone, move_of(["@", "www"]))).lines() == [
    "$ORIGIN luna.example.",
    "$TTL 14400",
    "@                   600    IN A     198.51.100.7",
    "@                          IN MX    5 a.example.",
    "@                          IN MX    20 b.example.",
    `@                          IN TXT   "say \"ciao\""`,
    "www                        IN CNAME luna.example.",
  ]
}

test "a zone file reads back as the same records" (text: Text, name: u8) {
  label = ["@", "a", "mx", "txt", "in", "300", "records", "edit", "luna.example", "*"][name % 10]
  zone = [
    a("@", old_ip),
    a("shop", "2001:db8::1"),
    mx("@", 0, "."),
    srv("_imaps._tcp", 993, "@"),
    txt(label, text.repeat(each(1, 40))),
    Record { name: domain, value: :other("CAA", `0 issue "ca.example; id=1"`) },
  ]

  made = plan_of(zone.map(record => Record { ..record, ttl: 600 }), move_of(["@"]))
  reading = paste.read(zone_file(made), domain)
  expect reading.unread == [] and reading.records() == in_order(made.after())
}

expect [0, 1, 90, 300, 5400, 14_400, 86_400].map(duration)
  == ["0 seconds", "1 second", "90 seconds", "5 minutes", "90 minutes", "4 hours", "1 day"]

fn kinds_in(zone: Str) -> Text {
  paste.read(zone, domain).records().map(r => r.value.kind()).join(" ")
}

test "after a change of name servers, only the backup has the domain's own NS and SOA records" {
  zone = [
    a("@", old_ip),
    mx("@", 0, "."),
    ns("@", "old.example."),
    soa("old.example.", 60),
    ns("shop", "shop.example."),
  ]
  code = txt("@", "verify=1")
  made = plan_of(zone, changing([ns("@", "new.example."), soa("new.example.", 60), code], [code]))
  expect list(made).map(listed => listed.fields.kind) == ["A", "MX", "TXT", "NS"]
  expect kinds_in(zone_file(made)) == "A MX TXT NS"
  expect kinds_in(compared_zone_file(made)) == "A MX NS"
  expect old_zone_file(made) == old_zone_file(plan_of(zone, move_of(["@"])))
  expect kinds_in(old_zone_file(made)) == "SOA NS A MX NS"
}
