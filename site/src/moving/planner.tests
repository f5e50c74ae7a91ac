import ../fixtures {
  a, aname, at, cname, domain, full, ip, move_of, mx, new_ip, old_ip, plan_of, retiring_from, srv,
  txt,
}
import ./servers { Server }

fn expect_after(before: [Record], wanted: Move, expected: [Record]) {
  checked = plan_of(before, wanted)
  expect Set.of(checked.after()) == Set.of(expected)
  expect checked.after().size == expected.size
}

test "mail that's sent to the website's own name gets the mail alias, cut loose" {
  expect_after(
    [a("@", old_ip), cname("www", "@"), cname("mail", "@"), mx("@", 0, "@")],
    move_of(["@", "www"]),
    [a("@", new_ip), cname("www", "@"), a("mail", old_ip), mx("@", 0, "mail")],
  )
}

test "a domain with no MX record gets one" {
  expect_after([a("@", old_ip)], move_of(["@"]), [
    a("@", new_ip),
    a("mail", old_ip),
    mx("@", 0, "mail"),
  ])
}

test "a mail host that only a wildcard covers gets its own record" {
  expect_after([a("*", old_ip), mx("@", 5, "in")], move_of(["*"]), [
    a("*", new_ip),
    a("in", old_ip),
    a("mail", old_ip),
    mx("@", 5, "in"),
  ])
}

test "a mail name that leads somewhere else isn't borrowed" {
  other = cname("mail", "webmail.example.")
  expect_after(
    [a("@", old_ip), other, mx("@", 0, "@"), srv("_imaps._tcp", 993, "@")],
    move_of(["@"]),
    [
      a("@", new_ip),
      other,
      a("mail2", old_ip),
      mx("@", 0, "mail2"),
      srv("_imaps._tcp", 993, "mail2"),
    ],
  )
}

test "mail keeps the old IPv6 address, and the website gives it up" {
  expect_after([a("@", old_ip), a("@", "2001:db8::1"), mx("@", 0, "@")], move_of(["@"]), [
    a("@", new_ip),
    a("mail", old_ip),
    a("mail", "2001:db8::1"),
    mx("@", 0, "mail"),
  ])
}

test "mail that's elsewhere is left alone, even by an explicit move" {
  outside = mx("@", 1, "mx.post.example.")
  expect_after([a("@", old_ip), outside], move_of(["@"], each(false, true)), [
    a("@", new_ip),
    outside,
  ])
}

test "an explicit move takes mail along" {
  expect_after(
    [a("@", old_ip), cname("mail", "@"), mx("@", 0, "@")],
    move_of(["@", "mail"], takes_mail: true),
    [a("@", new_ip), cname("mail", "@"), mx("@", 0, "@")],
  )
}

test "an alias that's cut loose keeps the MX records that it shared" {
  expect_after(
    [a("@", old_ip), cname("staff", "@"), mx("@", 1, "mx.post.example.")],
    move_of(["@"]),
    [
      a("@", new_ip),
      a("staff", old_ip),
      mx("@", 1, "mx.post.example."),
      mx("staff", 1, "mx.post.example."),
    ],
  )
}

test "a new server with only a name is a CNAME wherever one is allowed" {
  (outside, host) = (mx("@", 1, "mx.post.example."), "sites.example.")
  expect_after(
    [a("@", old_ip), a("www", old_ip), a("shop", old_ip), txt("shop", "x"), outside],
    Move { ..move_of(["@", "www", "shop"]), to: Server { host: "sites.example" } },
    [aname("@", host), cname("www", host), aname("shop", host), txt("shop", "x"), outside],
  )
}

test "a careless move takes mail with it" {
  after = careless([a("@", old_ip), cname("mail", "@")], move_of(["@"]))
  expect after == [cname("mail", "@"), a("@", new_ip)]
}

test "a host that mail is sent to isn't turned into a CNAME" {
  expect_after(
    [a("mail", old_ip), mx("@", 0, "mail")],
    Move { ..move_of(["mail"], takes_mail: true), to: Server { host: "sites.example" } },
    [aname("mail", "sites.example."), mx("@", 0, "mail")],
  )
}

test "a new mail host doesn't hide an old one from its wildcard, while senders remember that" {
  expect_after(
    [a("@", old_ip), a("*", old_ip), mx("@", 0, "x.mail"), mx("@", 5, "@")],
    move_of(["@", "*"]),
    [
      a("@", new_ip),
      a("*", new_ip),
      a("mail2", old_ip),
      mx("@", 0, "mail2"),
      mx("@", 5, "mail2"),
      a("mail", old_ip),
      a("*.mail", old_ip),
    ],
  )
}

test "an alias of a retired name is given the new server if it moves, and the old one if it stays" {
  outside = mx("@", 1, "mx.post.example.")
  expect_after(
    [a("@", old_ip), outside, a("x", old_ip), cname("goes", "x"), cname("stays", "x")],
    retiring_from(move_of(["@", "goes"]), ["x"]),
    [a("@", new_ip), outside, a("goes", new_ip), a("stays", old_ip)],
  )
}

test "an alias that stays isn't dragged along by a retired one, whose own target moves" {
  outside = mx("@", 1, "mx.post.example.")
  expect_after(
    [a("shop", old_ip), outside, cname("x", "shop"), cname("stays", "x")],
    retiring_from(move_of(["shop"]), ["x"]),
    [a("shop", new_ip), outside, a("stays", old_ip)],
  )
}

test "a retired name isn't made the mail host, though a wildcard leads mail2 there" {
  others: List<Record> = [a("mail", "192.0.2.99"), cname("*", "x"), cname("y", "mail2")]
  zone = [a("@", old_ip), mx("@", 0, "@"), a("x", old_ip)] + others
  expect plan_of(zone, move_of(["@"])).after().has(mx("@", 0, "x"))
  expect plan_of(zone, retiring_from(move_of(["@"]), ["x"])).after().has(mx("@", 0, "mail3"))
}
