import ../fixtures { a, aname, cname, domain, full, mx, old_ip, txt }

test "a circle is reported once, without the names that only lead into it" {
  zone = [cname("a", "www"), cname("www", "shop"), cname("shop", "www")]
  expect faults(zone, domain) == [Fault.circle([full("shop"), full("www")])]
  expect faults([cname("www", "www")], domain) == [Fault.circle([full("www")])]
}

test "a CNAME can't share its name, or be at the top" {
  (alias, text, second) = (cname("www", "@"), txt("www", "hi"), cname("www", "shop"))
  expect faults([text, alias], domain) == [Fault.conflict(alias, text)]
  expect faults([alias, second], domain) == [Fault.conflict(alias, second)]
  top = cname("@", "host.example.")
  expect faults([top], domain) == [Fault.at_top(top)]
}

test "an ALIAS may stand beside mail, but not beside an address" {
  alias = aname("@", "host.example.")
  expect faults([alias, mx("@", 0, "mail")], domain).is_empty()
  expect faults([alias, a("@", old_ip)], domain) == [Fault.conflict(alias, a("@", old_ip))]
}
