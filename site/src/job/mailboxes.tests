// Mail for someone@mail.luna.example, and for the other mail hosts that a plan adds.
import ../fixtures { old_ip }
import ./jobs { edits, in_zone, plan_for, titles }

const outside = "IN MX 10 mx.post.example."

test "the mail alias keeps an outside MX record when it's cut loose" {
  made = plan_for(in_zone(["@ {outside}", "mail IN CNAME @"]))
  expect edits(made, 0)
    == ["Remove mail CNAME luna.example.", "Add mail A {old_ip}", "Add mail MX 10 mx.post.example."]

  expect titles(made).has("Wait 1 hour")
}

test "mail apps' names other than mail get no MX record when they're cut loose" {
  name = each("imap", "webmail", "mail2", "mail.shop")
  expect edits(plan_for(in_zone(["@ {outside}", "{name} IN CNAME @"])), 0)
    == ["Remove {name} CNAME luna.example.", "Add {name} A {old_ip}"]
}

test "the mail alias gets no MX record if all of its mail goes to its own address anyway" {
  made = plan_for(in_zone(["@ IN MX 10 @", "mail IN CNAME @"]))
  expect edits(made, 0) + edits(made, 1) == [
    "Remove mail CNAME luna.example.",
    "Add mail A {old_ip}",
    "Remove @ MX 10 luna.example.",
    "Add @ MX 10 mail.luna.example.",
  ]

  expect titles(made)[2..4] == ["Lower the TTLs to 5 minutes", "Wait 1 hour"]
}

test "a mail host that's added under a wildcard MX record keeps it" {
  made = plan_for(in_zone(["@ IN MX 0 @", "* {outside}"]))
  expect edits(made, 0) == ["Add mail A {old_ip}", "Add mail MX 10 mx.post.example."]
  expect edits(made, 1) == ["Remove @ MX 0 luna.example.", "Add @ MX 0 mail.luna.example."]
}

test "an MX record that's copied to mail doesn't follow the website" {
  rows = each(
    ["@ IN MX 0 @", "@ {outside}", "mail IN CNAME @"],
    ["@ IN MX 0 @", "* IN MX 0 @", "* {outside}"],
  )

  found = plan_for(in_zone(rows)).after().filter(record => record.name == "mail.luna.example")
  expect found.map(record => record.value.for_panel()).sorted()
    == ["0 mail.luna.example.", "10 mx.post.example.", old_ip]
}

test "mail doesn't follow a wildcard address to the new server" {
  made = plan_for(in_zone(["@ {outside}", "* IN A {old_ip}"]))
  expect edits(made, 0) == ["Add mail A {old_ip}"]
}

test "mail isn't taken from another server's wildcard, to be the domain's mail host" {
  made = plan_for(in_zone(["@ IN MX 0 @", "* IN A 192.0.2.99"]))
  expect edits(made, 0) == ["Add mail2 A {old_ip}"]
}
