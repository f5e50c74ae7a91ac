import ../fixtures { a, cname, full, move_of, mx, new_ip, old_ip, retiring_from, srv, txt }
import ./plan
import ./planner

fn zone() -> List<Record> {
  [a("@", old_ip), mx("@", 0, "post.example."), a("x", old_ip), txt("x", "note"), a("y", old_ip)]
}

fn passes(proposed: [Step], retired: [Str] = ["x"]) -> Bool {
  plan.check(zone(), retiring_from(move_of(["@"]), retired), proposed) is not none
}

fn switch() -> Step {
  Step { task: :switch(full("@")), removed: [a("@", old_ip)], added: [a("@", new_ip)] }
}

fn remove(more: [Record] = []) -> Step {
  Step { task: :remove_retired, removed: [a("x", old_ip)] + more }
}

test "the removal passes only once, at the end, and only if a name is retired" {
  empty = Step { task: :remove_retired }
  expect passes([switch(), remove()]) and passes([switch()], retired: [])
  expect not passes([switch()])
  expect not passes([remove(), switch()])
  expect not passes([switch(), empty, remove()])
  expect not passes([switch(), empty], retired: [])
}

test "a removal doesn't pass if it takes text or another name, leaves a retired one, or adds anything" {
  expect not passes([switch(), remove([each(txt("x", "note"), a("y", old_ip))])])
  expect not passes([switch(), remove()], retired: ["x", "y"])
  expect not passes([switch(), Step { ..remove(), added: [a("z", old_ip)] }])
}

test "a retired name's TTL can't be lowered, even if it's put back" {
  name = each("x", "y")
  (long, short) = (a(name, old_ip), Record { ..a(name, old_ip), ttl: 300 })
  proposed = [
    Step { task: :lower_ttls, removed: [long], added: [short] },
    Step { task: :wait(14_400, :assumed) },
    switch(),
    Step { task: :restore_ttls, removed: [short], added: [long] },
    remove(),
  ]

  expect passes(proposed) == (name == "y")
}

test "a removal doesn't pass if the website, or a record that stays, needs what it removes" {
  case: (List<Record>, Str, Bool) = each(
    ([srv("_sip._tcp", 5060, "y")], "x", true),
    ([srv("_sip._tcp", 5060, "x")], "x", false),
    ([cname("_z", "x")], "x", false),
    ([a("www", old_ip)], "www", false),
    ([a("*", old_ip), a("mail", old_ip)], "*", false),
    ([], "@", false),
  )

  (more, name, is_harmless) = case
  (records, wanted) = (zone() + more, retiring_from(move_of([]), [name]))
  expect (plan.check(records, wanted, planner.propose(records, wanted)) is not none) == is_harmless
}
