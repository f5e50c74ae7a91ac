import ../fixtures { a, cname, domain, full, ip, mx, new_ip, old_ip }

fn moving(chosen: [(Str, Bool)], takes_mail: Bool) -> Text {
  zone = [
    a("@", old_ip),
    cname("www", "@"),
    cname("_dmarc", "@"),
    cname("pop3", "@"),
    a("box", old_ip),
    a("cpanel", old_ip),
    a("blog", new_ip),
    mx("@", 0, "@"),
    mx("@", 5, "box"),
  ]

  choices = Map.of(chosen, ((name, moves)) => (full(name), moves))
  found = places(zone, domain, Server { addresses: [ip(old_ip)] }, choices, takes_mail)
  found.filter(place => place.moves).map(place => names.shorten(place.name, domain)).join(" ")
}

expect moving([], false) == "@ www"
expect moving([], true) == "@ www pop3 box"
expect moving([("www", false), ("box", true), ("cpanel", true)], false) == "@ box cpanel"

test "a mail app's name can't be parted from the mail" {
  expect moving([("pop3", true)], false) == "@ www"
  expect moving([("pop3", false)], true) == "@ www pop3 box"
}
