import ../fixtures { a, cname, dkim_key, domain, move_of, mx, old_ip, plan_of, txt }
import ../moving/move { Move }
import ../moving/servers { Server }

fn titles(zone: [Record], wanted: Move = move_of(["@"])) -> List<Text> {
  about(plan_of(zone, wanted)).map(advice => advice.title)
}

// The advice for a website whose mail is elsewhere, and that has one more record.
fn titles_with(extra: Record) -> List<Text> {
  titles([a("@", old_ip), mx("@", 0, "post.example."), extra])
}

expect titles_with(txt("@", "v=spf1 include:post.example -all")) == []

expect titles_with(txt("@", "v=spf1 +a/24 -all"))
  == ["SPF's “a” will follow luna.example to the new server"]

expect titles_with(txt("news", "v=spf1 a ip4:203.0.113.100 -all")) == []

expect titles_with(txt("@", "v=spf1 ip4:{old_ip} -all"))
  == ["SPF lists the old server, 203.0.113.10"]

expect titles_with(txt("k", "v=DKIM1; p={dkim_key()[..200]}")) == ["The key at k looks cut short"]
expect titles_with(txt("k", "v=DKIM1; p={dkim_key()}")) == []
expect titles_with(cname("www", "shop.example.")) == ["www.luna.example isn't moving"]
expect titles_with(a("@", "2001:db8::1")) == ["luna.example gives up 2001:db8::1 too"]
expect titles_with(mx("@", 5, "lost")) == ["lost.luna.example has no address in the paste"]

expect titles_with(Record { name: domain, value: :other("CAA", `0 issue "ca.example"`) })
  == ["CAA records limit who may issue certificates"]

expect titles_with(Record { name: domain, value: :other("HTTPS", "1 . ipv4hint={old_ip}") })
  == ["The HTTPS record of luna.example has address hints"]

test "the old hosting is only needed while mail stays there" {
  zone = [a("@", old_ip), mx("@", 0, "@")]
  expect titles(zone) == ["Don't cancel the old hosting", "Check the staff's phones"]
  expect titles(zone, move_of(["@"], takes_mail: true)) == []
}

test "a new ALIAS record is pointed out" {
  wanted = Move { ..move_of(["@"]), to: Server { host: "sites.example" } }
  expect titles([a("@", old_ip), mx("@", 0, "post.example.")], wanted)
    == ["luna.example needs an ALIAS record"]
}

expect titles_with(cname("mail", "@")) == ["Some names stay on the old server"]
expect titles_with(cname("shop", "lost")) == ["lost.luna.example has no address in the paste"]
