import ../fixtures { a, aname, cname, domain, full, mx, new_ip, old_ip, txt }

// Why a record that's ticked isn't kept beside these.
fn refusal(record: Record, current: [Record]) -> Refusal? {
  kept = choose([record], [record], current, domain)
  [offer] = offers(kept, [record], current, domain)[..] else panic("it's offered")
  expect offer.is_kept == (offer.refusal is none)
  offer.refusal
}

test "only text that the old panel lacks is offered, and only what's ticked is kept, as it is" {
  (code, shared) = (Record { ..txt("@", "verify=1"), ttl: 60 }, txt("@", "note"))
  new = [a("x", new_ip), shared, code, txt("@", "verify=2")]
  current = [Record { ..shared, ttl: 60 }]
  ticked = [a("x", new_ip), shared, txt("@", "verify=1"), txt("@", "verify=1"), txt("@", "gone")]
  kept = choose(ticked, new, current, domain)
  expect kept == [code]
  expect offers(kept, new, current, domain).map(offer => (offer.record, offer.is_kept))
    == [(code, true), (new[3], false)]
}

test "SPF and DMARC are refused at any name, even if the old panel has neither" {
  name = each("@", "news", "_dmarc")
  expect refusal(txt(name, each("v=spf1 a ~all", "V=SPF1", " v=spf1 -all")), []) == :spf
  expect refusal(txt(name, each("v=DMARC1; p=none", "v = dmarc1;p=reject")), []) == :dmarc
  expect refusal(txt(name, "about v=spf1"), []) is none
}

test "a key can't join another record at its name" {
  name = each("k._domainkey", "k._domainkey.news", "_domainkey")
  expect refusal(txt(name, "new"), [each(txt(name, "old"), cname(name, "k.example."))])
    == :second_key
  expect refusal(txt(name, "new"), [txt("j._domainkey", "old")]) is none
  expect refusal(txt("my_domainkey", "new"), [txt("my_domainkey", "old")]) is none
}

test "of two new keys at one name, only the first that's ticked is kept" {
  new = [txt("k._domainkey", "one"), txt("k._domainkey", "two")]
  expect offers([], new, [], domain).map(offer => offer.refusal) == [none, none]
  kept = choose([new[1], new[0]], new, [], domain)
  expect kept == [new[1]]
  expect offers(kept, new, [], domain).map(offer => offer.refusal) == [some(:second_key), none]
}

test "text can share its name with an ALIAS, but not with a CNAME" {
  name = each("www", "*", "_acme-challenge")
  expect refusal(txt(name, "x"), [cname(name, "@")]) == :beside_alias
  expect refusal(txt(name, "x"), [aname(name, "@")]) is none
}

test "a wildcard of any type can't be hidden from a name that has no underscore" {
  current = [a("shop", old_ip), each(a("*", old_ip), mx("*", 0, "@"), cname("*", "shop"))]
  name = each("www", "_acme-challenge.www", "a.b.www", "*.www", "k._domainkey.www")
  expect refusal(txt(name, "x"), current) == :hides_wildcard(full("www"))

  harmless = each("@", "shop", "a.shop", "*.shop", "_acme-challenge", "k._domainkey", "a_b")
  expect refusal(txt(harmless, "x"), current) is none
}

test "a deeper wildcard only counts under its own name" {
  current = [a("*.shop", old_ip)]
  expect refusal(txt("_x.eu.shop", "x"), current) == :hides_wildcard(full("eu.shop"))
  expect refusal(txt(each("shop", "_x.shop", "www", "*.shop"), "x"), current) is none
}

test "a wildcard can't be hidden from a name with an underscore that a record points at" {
  host = each("_mx", "in._mx")
  current = [a("*", old_ip), each(mx("@", 0, host), cname("www", host))]
  expect refusal(txt(each("_mx", "x._mx"), "x"), current) == :hides_wildcard(full(host))
  expect refusal(txt("_mx", "x"), current + [a(host, old_ip)]) is none
}
