import ../fixtures { a, cname, domain, move_of, mx, new_ip, old_ip, txt }

fn passes(proposed: [Step]) -> Bool {
  zone = [a("@", old_ip), cname("www", "@"), mx("@", 0, "@"), txt("@", "v=spf1 mx -all")]
  check(zone, move_of(["@", "www"]), proposed) is not none
}

fn change(removed: [Record], added: [Record]) -> Step { Step { task: :try_it, removed, added } }

fn add_host() -> Step { change([], [a("mail", old_ip)]) }

fn repoint() -> Step { change([mx("@", 0, "@")], [mx("@", 0, "mail")]) }

fn switch() -> Step { change([a("@", old_ip)], [a("@", new_ip)]) }

test "the right steps pass only in the right order" {
  expect passes([add_host(), repoint(), switch()])
  expect not passes([repoint(), add_host(), switch()])
  expect not passes([switch(), add_host(), repoint()])
}

test "steps that leave the website behind don't pass" { expect not passes([add_host(), repoint()]) }

test "steps that make a loop or a conflict, or touch text, don't pass" {
  last = each(
    change([], [cname("x", "x")]),
    change([], [a("www", new_ip)]),
    change([txt("@", "v=spf1 mx -all")], []),
    change([], [txt("@", "more")]),
  )

  expect not passes([add_host(), repoint(), switch(), last])
}

test "mail that's to move can't be left on the old server, or lose a route" {
  (first, second) = (mx("@", 0, "@"), mx("@", 5, "box"))
  zone = [a("@", old_ip), a("box", old_ip), a("imap", old_ip), first, second]
  wanted = move_of(["@", "imap"], takes_mail: true)
  switches = [switch(), change([a("imap", old_ip)], [a("imap", new_ip)])]
  follow = change([second], [mx("@", 5, "@")])
  expect check(zone, wanted, switches + [follow]) is not none
  expect check(zone, wanted, switches) is none
  expect check(zone, wanted, switches + [change([second], [])]) is none
  expect check(zone, move_of(["@"], takes_mail: true), [switch(), follow]) is none
}

test "a loop or a conflict doesn't pass, even if a later step mends it" {
  (removed, added): (List<Record>, List<Record>) = each(
    ([], [cname("x", "x")]),
    ([], [a("www", new_ip)]),
    ([cname("www", "@")], [cname("www", "www")]),
  )

  expect not passes([
    add_host(),
    repoint(),
    change(removed, added),
    change(added, removed),
    switch(),
  ])
}
