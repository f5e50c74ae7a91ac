import ../fixtures { a, cname, domain, full, mx, old_ip, txt }

fn record_of(cells: Cells) -> Record { cells.record(Origin { name: domain }, domain) }

fn from(kind: Kind, name: Str, value: Str) -> Record { record_of(Cells { kind, name, value }) }

test "names are completed on both sides" {
  expect from(:cname, "WWW", "@") == cname("www", "@")
  expect record_of(Cells { kind: :a, name: "", value: old_ip, ttl: "1 Hour" })
    == Record { ..a("@", old_ip), ttl: 3600 }
}

test "an MX record's priority may be anywhere" {
  written = each("10 mail", "mail 10", "mail (Priority: 10)", "Priority: 10 Destination: mail")
  expect from(:mx, "@", written) == mx("@", 10, "mail")
  expect record_of(Cells { kind: :mx, name: "@", value: "mail", priority: "10" })
    == mx("@", 10, "mail")
  expect from(:mx, "@", each("mail", "10 20 mail", "65536 mail", "10")) fails Trouble.bad_mail
}

test "an SRV record keeps its three numbers in order" {
  expect from(:srv, "_imaps._tcp", "1 2 993 @").value == :service(1, 2, 993, full("@"))
  expect from(:srv, "@", "1 2 993 @") fails Trouble.bad_service
}

test "quoted pieces are joined, and bare text is left alone" {
  expect from(:txt, "@", `"v=spf1 " "-all"`) == txt("@", "v=spf1 -all")
  expect from(:txt, "@", `a  "b" \c; d`) == txt("@", `a  "b" \c; d`)
  expect from(:txt, "@", `v=DKIM1; p=ab" "cd`) == txt("@", "v=DKIM1; p=abcd")
}

test "a value that can't be trusted is refused" {
  expect from(:txt, "@", each("v=DKIM1; p=MIIB…", "v=DKIM1; p=MIIB...")) fails Trouble.cut_short
  expect from(:txt, "@", each(`"open`, "\"a\t3600b\"", `"\255"`)) fails Trouble.bad_quotes
  expect from(:txt, "@", "“v=spf1 -all”") fails Trouble.curly_quotes
  expect from(:a, "@", each("2001:db8::1", "203.0.113")) fails Trouble.bad_address
  expect from(:https, "@", ". alpn=h2") fails Trouble.incomplete
  expect from(:cname, "www", old_ip) fails Trouble.bad_target
  expect from(:a, "sole.example.", old_ip) fails Trouble.other_domain
}
