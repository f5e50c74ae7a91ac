import ../fixtures { domain, ns }

fn parsed(typed: Str) -> List<Name> fails Mistake {
  zone = [ns("@", "a.old.example."), ns("@", "b.old.example."), ns("shop", "c.old.example.")]
  parse(typed, zone, domain)
}

test "name servers may be in any letter case, with commas or spaces, and a repeat counts once" {
  expect parsed(" NS2.new.example.,ns1.new.example ns2.new.example")
    == ["ns2.new.example", "ns1.new.example"]
}

expect parsed(" , ") fails Mistake.blank
expect parsed(each("a.new.example", "a.new.example, A.new.example.")) fails Mistake.only_one

test "each name server has to be a host name" {
  word = each("192.0.2.1", "2001:db8::1", "ns3", "*.new.example", "c.new.example/d.new.example")
  expect parsed("a.new.example b.new.example {word}") fails Mistake.not_a_host(_)
}

test "no name server may be in the domain, though one may end in the same letters" {
  expect parsed("a.new.example {each("ns.luna.example", "Luna.example.")}") fails Mistake.in_domain(
    _
  )
  expect parsed("a.new.example ns.notluna.example").size == 2
}

test "only the very set that the domain has today is unchanged" {
  expect parsed("B.old.example. a.old.example") fails Mistake.unchanged
  expect parsed("a.old.example a.new.example").size == 2
  expect parsed("a.old.example b.old.example c.old.example").size == 3
  expect parse("a.old.example b.old.example", [], domain).size == 2
}
