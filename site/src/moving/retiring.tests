import ../fixtures { a, aname, cname, domain, full, ip, mx, ns, old_ip, srv, txt }
import ./servers { Server }

// Why a marked name isn't retired, beside a website whose mail is elsewhere.
fn refusal(name: Str, more: [Record]) -> Refusal? {
  zone = [a("@", old_ip), mx("@", 10, "mx.post.example.")] + more
  places = move.places(zone, domain, Server { addresses: [ip(old_ip)] }, Map(), false)
  place = with_marks(places, [full(name)], zone, domain).first_where(p => p.name == full(name))
    else panic("it leads to the old server")
  expect place.is_retired == (place.refusal is none)
  place.refusal
}

fn for_mailboxes(name: Str) -> Refusal { :carries_mail(:mailboxes(full(name))) }

expect refusal("@", []) == :top
expect refusal("www", [each(a("www", old_ip), cname("www", "@"))]) == :www
expect refusal("webmail", [a("webmail", old_ip)]) == :mail_app

test "a name can go whatever else it has, and whichever hosts are its aliases" {
  extra = each(txt("x", "note"), mx("x", 5, "mx.post.example."), cname("www", "x"), a("*", old_ip))
  expect refusal("x", [a("x", old_ip), extra]) is none
}

test "a mail host can't go, and nor can a name on the way to one" {
  zone = [mx("@", 20, "box"), cname("box", "x"), aname("x", "y"), a("y", old_ip)]
  expect refusal(each("box", "x", "y"), zone) == for_mailboxes("@")
  expect refusal("x", [a("x", old_ip), mx("x", 0, "x")]) == for_mailboxes("x")
  expect refusal("x", [a("x", old_ip), cname("imap", "x")]) == :carries_mail(:app(full("imap")))
  expect refusal("x", [a("x", old_ip), srv("_imaps._tcp", 993, "x")])
    == :carries_mail(:service(full("_imaps._tcp")))
}

test "an alias can't go if it shares MX records, which an ALIAS doesn't" {
  expect refusal("ftp", [cname("ftp", "@")]) == :shares_mx
  expect refusal("ftp", [aname("ftp", "@")]) is none
  expect refusal("ftp", [cname("ftp", "x"), a("x", old_ip)]) is none
}

test "a wildcard can go once www, mail and the mail hosts have records of their own" {
  var zone: List<Record> = [a("*", old_ip), mx("@", 20, "box")]
  for (name, expected) in [
    ("www", Refusal.answers_for_www),
    ("box", for_mailboxes("@")),
    ("mail", for_mailboxes("mail")),
  ] {
    expect refusal("*", zone) == expected
    zone.push(a(name, old_ip))
  }

  expect refusal("*", zone) is none
}

test "a name can't go while a record that the plan never edits points at it" {
  record = each(ns("@", "x"), ns("branch", "x"), srv("_sip._tcp", 5060, "x"), cname("_acme", "x"))
  expect refusal("x", [a("x", old_ip), record]) == :pointed_at(record)
}

test "a name can't go if a wildcard would then answer for a mail host that has no address" {
  zone = [a("a.shop", old_ip), mx("@", 20, each("b.shop", "shop"))]
  expect refusal("a.shop", zone) is none
  expect refusal("a.shop", zone + [a("*", "192.0.2.99")]) == for_mailboxes("@")
}
