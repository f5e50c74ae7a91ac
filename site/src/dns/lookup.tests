import ../fixtures { a, aname, at, cname, full, mx, new_ip, old_ip, txt }

test "aliases are followed to every address at their end" {
  zone = [cname("mail", "www"), aname("www", "@"), a("@", "2001:db8::1"), a("@", old_ip)]
  expect trail(zone, full("mail")) == [full("mail"), full("www"), full("@")]
  expect destination(zone, full("mail")) == at("{old_ip} 2001:db8::1")
}

test "a trail that leaves the records ends at a host" {
  zone = [cname("www", "sites.host.example.")]
  expect destination(zone, full("www")) == :host("sites.host.example")
  expect destination(zone, full("lost")) == :host("lost.luna.example")
  expect destination([], full("@")) == :host("luna.example")
}

test "a wildcard covers only the names that don't exist" {
  zone = [a("*", old_ip), a("shop", new_ip), txt("k._key", "x")]
  expect destination(zone, full(each("mail", "a.b"))) == at(old_ip)
  expect destination(zone, full("shop")) == at(new_ip)
  expect destination(zone, full(each("@", "x.shop", "_key"))) is :host(_)
}

test "a circle has no destination, even if it runs through a wildcard" {
  expect destination([cname("a", "b"), cname("b", "a")], full("a")) == :endless
  expect destination([cname("*", "gone")], full("x")) == :endless
}

test "mail follows a CNAME but not an ALIAS" {
  zone = [mx("@", 10, "mail"), cname("www", "@"), aname("shop", "@")]
  expect mail_records(zone, full("www")) == [mx("@", 10, "mail")]
  expect mail_records(zone, full("shop")).is_empty()
}
