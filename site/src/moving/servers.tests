import ../fixtures { a, at, cname, domain, ip, new_ip, old_ip }

test "a server is any mix of addresses and one outside name" {
  server = parse("2001:DB8::1, {old_ip} {old_ip} https://Web.Host.example/", [], domain)
  expect server.text() == "{old_ip}, 2001:db8::1, web.host.example"
  expect server.is_among(at("{old_ip} {new_ip}")) and not server.is_all_of(at("{old_ip} {new_ip}"))
  expect server.overlaps(Server { host: "web.host.example" })
  expect not Server { addresses: [ip(old_ip)] }.overlaps(Server { addresses: [ip(new_ip)] })
}

test "a name in the domain stands for where it leads" {
  expect parse("www.luna.example", [cname("www", "@"), a("@", old_ip)], domain).text() == old_ip
  expect parse("www.luna.example", [], domain) fails Mistake.no_address("www.luna.example")
}

expect parse(" , ", [], domain) fails Mistake.blank
expect parse("203.0.113.300", [], domain) fails Mistake.not_a_server("203.0.113.300")
expect parse("a.example b.example", [], domain) fails Mistake.two_hosts
