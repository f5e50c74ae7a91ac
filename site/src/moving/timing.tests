import ../fixtures { a, cname, domain, full, lasting, move_of, mx, new_ip, old_ip }
import ./planner

fn tasks_for(zone: [Record], moving: [Str] = ["@"]) -> List<Task> {
  planner.propose(zone, move_of(moving)).map(step => step.task)
}

test "mail is made safe and has time to settle before the website is switched" {
  zone = [
    lasting(a("@", old_ip), 3600),
    lasting(cname("mail", "@"), 600),
    lasting(mx("@", 0, "@"), 86_400),
  ]
  expect tasks_for(zone) == [
    Task.pin(full("mail")),
    Task.point_mail(domain, full("mail")),
    Task.lower_ttls,
    Task.wait(86_400, :pasted),
    Task.prepare_site,
    Task.switch(domain),
    Task.try_it,
    Task.restore_ttls,
  ]
}

test "the switch is made with a short TTL, and the old one comes back afterward" {
  zone = [lasting(a("@", old_ip), 3600), lasting(mx("@", 0, "post.example."), 86_400)]
  proposed = planner.propose(zone, move_of(["@"]))
  expect proposed[1].task == :wait(3600, :pasted)
  expect proposed.flat_map(step => step.added)
    == [lasting(a("@", old_ip), 300), lasting(a("@", new_ip), 300), lasting(a("@", new_ip), 3600)]
}

test "a TTL that's already short needs no lowering and no wait" {
  expect tasks_for([lasting(a("@", old_ip), 60), mx("@", 0, "post.example.")])
    == [Task.prepare_site, Task.switch(domain), Task.try_it]
}

test "a cautious wait is assumed where no TTL says how long" {
  expect tasks_for([a("@", old_ip), mx("@", 0, "post.example.")]).has(:wait(14_400, :assumed))
  expect tasks_for([lasting(a("@", old_ip), 60)]).has(:wait(14_400, :assumed))
}

test "the wait outlasts a wildcard alias that used to answer for the mail host" {
  zone = [
    lasting(a("@", old_ip), 60),
    lasting(cname("*", "@"), 9000),
    lasting(mx("@", 0, "in"), 60),
  ]
  expect tasks_for(zone, ["@", "*"]).has(:wait(9000, :pasted))
}

test "a wait is never shorter than five minutes" {
  expect tasks_for([lasting(a("@", old_ip), 1), lasting(mx("@", 0, "@"), 1)])
    .has(:wait(300, :pasted))
}

test "mailboxes are only prepared if there are some to move" {
  (host, is_needed) = each(("@", true), ("post.example.", false))
  proposed = planner.propose([a("@", old_ip), mx("@", 0, host)], move_of(["@"], takes_mail: true))
  expect proposed.any(step => step.task == :prepare_mailboxes) == is_needed
}

test "a domain with no MX record waits until caches have forgotten that, as its SOA record says" {
  found: (Ttl?, Str, Task) = each(
    (86_400, "43200", :wait(43_200, :pasted)),
    (43_200, "86400", :wait(43_200, :pasted)),
    (none, "86400", :wait(86_400, :pasted)),
    (86_400, "1d", :wait(86_400, :pasted)),
    (86_400, "300", :wait(14_400, :assumed)),
  )

  (ttl, minimum, expected) = found
  soa = Record { name: domain, value: :other("SOA", "ns admin 1 2 3 4 {minimum}"), ttl }
  expect tasks_for([soa, lasting(a("@", old_ip), 60)]).has(expected)
}
