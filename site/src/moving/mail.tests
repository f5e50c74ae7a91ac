import ../fixtures { a, at, cname, domain, full, move_of, mx, new_ip, old_ip, srv }

test "mail depends on MX owners, their aliases, mail services and mail apps' names" {
  zone = [
    mx("news", 0, "@"),
    cname("letters", "news"),
    cname("imap", "news"),
    cname("www", "@"),
    srv("_imaps._tcp", 993, "@"),
    srv("_sip._tcp", 5060, "@"),
  ]

  expect uses(zone, domain) == [
    Use.mailboxes(domain),
    Use.mailboxes(full("news")),
    Use.mailboxes(full("letters")),
    Use.app(full("imap")),
    Use.service(full("_imaps._tcp")),
  ]
}

test "with no MX record, mail goes to the domain's own address" {
  expect routes([a("@", old_ip)], :mailboxes(domain))
    == [Route { host: domain, destination: at(old_ip) }]
}

fn keeps(after: [Record], takes_mail: Bool = false) -> Bool {
  before = [a("@", old_ip), mx("@", 0, "@"), mx("@", 9, "backup.example.")]
  keeps_routes(:mailboxes(domain), before, after, move_of(["@"], takes_mail))
}

test "mail is kept only if every priority ends where it did" {
  backup = mx("@", 9, "backup.example.")
  expect keeps([a("@", new_ip), a("mail", old_ip), mx("@", 0, "mail"), backup])
  expect not keeps([a("@", new_ip), mx("@", 0, "@"), backup])
  expect not keeps([a("@", old_ip), mx("@", 0, "@")])
  expect not keeps([a("@", old_ip), mx("@", 10, "@"), backup])
  expect not keeps([a("@", old_ip), mx("@", 0, "@"), backup, mx("@", 9, "stranger.example.")])
}

test "an explicit move takes only the old server's mail, and only to the new server" {
  backup = mx("@", 9, "backup.example.")
  expect keeps([a("@", new_ip), mx("@", 0, "@"), backup], takes_mail: true)
  expect not keeps([a("@", new_ip), mx("@", 0, "@"), mx("@", 9, "@")], takes_mail: true)
  expect not keeps([a("@", "192.0.2.9"), mx("@", 0, "@"), backup], takes_mail: true)
}
