import ../fixtures {
  a, cname, dkim_key, domain, move_of, mx, old_ip, other, plan_of, retiring_from, txt,
}
import ../moving/move { Move }
import ../moving/servers { Server }

fn titles(zone: [Record], wanted: Move = move_of(["@"])) -> List<Text> {
  about(plan_of(zone, wanted)).map(advice => advice.title)
}

// The advice for a website whose mail is elsewhere, and that has one more record.
fn titles_with(extra: Record) -> List<Text> {
  titles([a("@", old_ip), mx("@", 0, "post.example."), extra])
}

expect titles_with(txt("@", "v=spf1 include:post.example -all")) == []

expect titles_with(txt("@", "v=spf1 +a/24 -all"))
  == ["SPF's “a” will follow luna.example to the new server"]

expect titles_with(txt("news", "v=spf1 a ip4:203.0.113.100 -all")) == []

expect titles_with(txt("@", "v=spf1 ip4:{old_ip} -all"))
  == ["SPF lists the old server, 203.0.113.10"]

expect titles_with(txt("k", "v=DKIM1; p={dkim_key()[..200]}")) == ["The key at k looks cut short"]
expect titles_with(txt("k", "v=DKIM1; p={dkim_key()}")) == []
expect titles_with(cname("www", "shop.example.")) == ["www.luna.example isn't moving"]
expect titles_with(a("@", "2001:db8::1")) == ["luna.example gives up 2001:db8::1 too"]
expect titles_with(mx("@", 5, "lost")) == ["lost.luna.example has no address in the paste"]

expect titles_with(Record { name: domain, value: :other("CAA", `0 issue "ca.example"`) })
  == ["CAA records limit who may issue certificates"]

expect titles_with(Record { name: domain, value: :other("HTTPS", "1 . ipv4hint={old_ip}") })
  == ["The HTTPS record of luna.example has address hints"]

test "the old hosting is only needed while mail stays there" {
  zone = [a("@", old_ip), mx("@", 0, "@")]
  expect titles(zone) == ["Don't cancel the old hosting", "Check the staff's phones"]
  expect titles(zone, move_of(["@"], takes_mail: true)) == []
}

test "a new ALIAS record is pointed out" {
  wanted = Move { ..move_of(["@"]), to: Server { host: "sites.example" } }
  expect titles([a("@", old_ip), mx("@", 0, "post.example.")], wanted)
    == ["luna.example needs an ALIAS record"]
}

expect titles_with(cname("mail", "@")) == ["Some names stay on the old server"]
expect titles_with(cname("shop", "lost")) == ["lost.luna.example has no address in the paste"]

// The advice when x is retired from beside that website.
fn when_retired(more: [Record]) -> List<Advice> {
  zone = [a("@", old_ip), mx("@", 0, "post.example."), a("x", old_ip)] + more
  about(plan_of(zone, retiring_from(move_of(["@"]), ["x"])))
}

expect when_retired([txt("x", "note"), txt("news", "v=spf1 a a:y.luna.example -all")]) == []

test "a wildcard that takes over a retired name is pointed out, unless text keeps it away" {
  wildcard = a("*", "192.0.2.99")
  expect when_retired([wildcard])[1..] == [
    Advice {
      title: "A wildcard will answer for x.luna.example",
      detail: "Once its own records are gone, it will lead to 192.0.2.99, like any name that isn't listed.",
    },
  ]

  expect when_retired([wildcard, txt("x", "note")]) == when_retired([wildcard])[..1]
}

test "SPF and hints that still stand for a retired name's address are pointed out" {
  spf = each(txt("@", "v=spf1 a:x.luna.example -all"), txt("x", "v=spf1 +a -all"))
  hints = other("x", "HTTPS", "1 . ipv4hint={old_ip}")
  expect when_retired([spf, hints]).map(advice => advice.title) == [
    "SPF's “a” stands for x.luna.example, which is retired",
    "The HTTPS record of x.luna.example has address hints",
  ]
}

test "however SPF spells a name that's retired or moving, the advice is the same" {
  (start, end) = (each("a:", "+a:", "A:"), each("", ".") + each("", "/24", "//64"))
  name = each("x.luna.example", "X.Luna.Example")
  expect when_retired([txt("@", "v=spf1 {start}{name}{end} -all")]).map(advice => advice.title)
    == ["SPF's “a” stands for x.luna.example, which is retired"]
  expect titles_with(txt("news", "v=spf1 {start}{name[2..]}{end} -all"))
    == ["SPF's “a” will follow luna.example to the new server"]
}
