import ../fixtures { a, ip, move_of, mx, old_ip, plan_of }
import ../moving/move { Move }
import ../moving/servers { Server }

// Its steps are to add a host, point mail at it, lower the TTLs, wait, check, switch, try and
// restore.
fn plan_to(address: Str) -> Plan {
  plan_of([a("@", old_ip), mx("@", 0, "@")], Move {
    ..move_of(["@"]),
    to: Server { addresses: [ip(address)] },
  })
}

test "only the next step can be ticked" {
  (made, now) = (plan_to("192.0.2.1"), Clock.now())
  var ticks = List<Tick>()
  for index in [1, 0, 0, 2] { tick(edit ticks, made, index, now) }
  expect done_count(made, ticks) == 1
}

test "when the plan changes, ticks last only as far as its first new step" {
  var ticks = List<Tick>()
  for index in 0..9 { tick(edit ticks, plan_to("192.0.2.1"), index, Clock.now()) }
  expect done_count(plan_to("192.0.2.1"), ticks) == 8
  expect done_count(plan_to("192.0.2.2"), ticks) == 4
}

test "a wait runs from the step before it" {
  (made, start) = (plan_to("192.0.2.1"), Clock.now())
  var ticks = List<Tick>()
  for index in 0..3 {
    expect wait_ends(made, ticks, 3) is none
    tick(edit ticks, made, index, start + 10m * index)
  }

  expect wait_ends(made, ticks, 3) == start + 20m + 4h
}
