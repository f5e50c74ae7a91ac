import ../fixtures { a, cname, domain, full, lasting, mx, new_ip, ns, old_ip, other, soa, txt }

test "removals come first, then additions, then TTLs" {
  current =
    [mx("@", 10, "post.example."), a("@", old_ip), cname("www", "@")].map(x => lasting(x, 60))
  new = [lasting(current[0], 300), a("@", new_ip), current[2]]
  changes = edits_for(new, current, [], domain)
  expect changes == [:remove(new[1]), :add(current[1]), :retime(current[0])]
  expect Set.of(edits.made(changes, new)) == Set.of(current)
}

test "a missing TTL counts as 4 hours, and is entered as that" {
  record = a("@", old_ip)
  timed = lasting(record, 14_400)
  expect edits_for([each(record, timed)], [each(record, timed)], [], domain) == []
  expect edits_for([lasting(record, 60)], [record], [], domain) == [:retime(timed)]
  expect edits_for([record], [lasting(record, 60)], [], domain) == [:retime(lasting(record, 60))]
  expect edits_for([], [record], [], domain) == [:add(timed)]
}

test "the domain's own NS and SOA records are passed over, but not a subdomain's" {
  delegation = lasting(ns("shop", "ns.shops.example."), 60)
  current = [ns("@", "ns.old.example."), soa("ns.old.example.", 60), delegation]
  new = [ns("@", "ns.new.example."), soa("ns.new.example.", 60), ns("x", "ns.new.example.")]
  expect edits_for(new, current, [], domain) == [:remove(new[2]), :add(delegation)]
}

test "text that's kept isn't removed" {
  new = [txt("@", "verify=1"), txt("@", "verify=2")]
  expect edits_for(new, [], new[..1], domain) == [:remove(new[1])]
}

test "the name, the type and all of the value have to match" {
  expect not are_alike(
    txt("@", "-all"),
    each(txt("@", "-ALL"), txt("@", "-all "), txt("x", "-all")),
  )
  expect not are_alike(mx("@", 10, "in"), mx("@", 20, "in"))
  expect not are_alike(cname("x", "@"), Record { name: full("x"), value: :address_alias(domain) })
  expect not are_alike(other("x", "TLSA", "3 1 1 ab"), other("x", "DS", "3 1 1 ab"))
}

test "in a value that's passed on as written, only a host or a digest may differ in case" {
  (kind, one, two, is_alike) = each(
    ("PTR", "Host.Example.", "host.example.", true),
    ("TLSA", "3 1 1 AB12", "3 1 1 ab12", true),
    ("HTTPS", "1 Cdn.Example. ech=AbC", "1 cdn.example. ech=AbC", true),
    ("HTTPS", "1 cdn.example. ech=AbC", "1 cdn.example. ech=abc", false),
    ("CAA", `0 issue "CA.example; id=X"`, `0 issue "ca.example; id=X"`, true),
    ("CAA", `0 issue "ca.example; id=X"`, `0 issue "ca.example; id=x"`, false),
    ("CAA", `0 iodef "https://ca.example/A"`, `0 iodef "https://ca.example/a"`, false),
  )

  expect are_alike(other("x", kind, one), other("x", kind, two)) == is_alike
}
