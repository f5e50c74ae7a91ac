import ../dns/records { Value }
import ../fixtures { a, cname, domain, full, move_of, mx, new_ip, old_ip, txt }
import ./steps { Task }

fn passes(proposed: [Step]) -> Bool {
  zone = [a("@", old_ip), cname("www", "@"), mx("@", 0, "@"), txt("@", "v=spf1 mx -all")]
  check(zone, move_of(["@", "www"]), proposed) is not none
}

fn change(task: Task, removed: [Record], added: [Record]) -> Step { Step { task, removed, added } }

fn add_host() -> Step {
  change(:add_mail_host(full("mail")), [], [a("mail", old_ip)])
}

fn repoint() -> Step {
  change(:point_mail(domain, full("mail")), [mx("@", 0, "@")], [mx("@", 0, "mail")])
}

fn pause(seconds: Int = 14_400) -> Step { Step { task: :wait(seconds, :assumed) } }

fn switch(name: Str = "@") -> Step {
  change(:switch(full(name)), [a(name, old_ip)], [a(name, new_ip)])
}

// A step whose title allows any change at this name.
fn at_name(name: Str, removed: [Record], added: [Record]) -> Step {
  change(if name is "@" | "www" { :switch(full(name)) } else { :pin(full(name)) }, removed, added)
}

// Puts more steps where their titles belong, among the right ones.
fn passes_with(more: [Step]) -> Bool {
  (early, late) =
    (more.filter(s => s.task is not :switch(_)), more.filter(s => s.task is :switch(_)))
  passes(early + [add_host(), repoint(), pause(), switch()] + late)
}

test "the right steps pass only in the right order" {
  expect passes([add_host(), repoint(), pause(), switch()])
  expect not passes([repoint(), add_host(), pause(), switch()])
  expect not passes([switch(), add_host(), repoint(), pause()])
}

test "the wait has to come after the mail steps and before the switch, and be long enough" {
  expect not passes([add_host(), repoint(), switch()])
  expect not passes([add_host(), pause(), repoint(), switch()])
  expect not passes([add_host(), repoint(), switch(), pause()])
  expect not passes([add_host(), repoint(), pause(14_399), switch()])
}

test "after dig, a switch needs a wait of four hours, even with no step before that" {
  zone = [a("@", old_ip), mx("@", 0, "post.example.")]
  wanted = Move { ..move_of(["@"]), has_dig_row: true }
  expect check(zone, wanted, [pause(), switch()]) is not none
  expect check(zone, wanted, [pause(14_399), switch()]) is none
  expect check(zone, wanted, [switch(), pause()]) is none
}

test "steps that leave the website behind don't pass" {
  expect not passes([add_host(), repoint(), pause()])
}

test "steps that make a loop or a conflict, or touch text, don't pass" {
  expect passes_with([at_name("x", [], [cname("x", "@")]), at_name("www", [], [])])
  extra = each(
    at_name("x", [], [cname("x", "x")]),
    at_name("www", [], [a("www", new_ip)]),
    at_name("@", [txt("@", "v=spf1 mx -all")], []),
    at_name("@", [], [txt("@", "more")]),
  )

  expect not passes_with([extra])
}

test "a loop or a conflict doesn't pass, even if a later step mends it" {
  alias = cname("x", "out.example.")
  there_and_back: (Str, List<Record>, List<Record>, Bool) = each(
    ("x", [alias], [a("x", new_ip)], true),
    ("x", [alias], [cname("x", "x")], false),
    ("x", [], [a("x", new_ip)], false),
    ("y", [], [cname("y", "y")], false),
  )

  (name, removed, added, is_sound) = there_and_back
  extra = [at_name("x", [], [alias]), at_name(name, removed, added), at_name(name, added, removed)]
  expect passes_with(extra) == is_sound
}

test "a step that does more than its title says, or removes what isn't there, doesn't pass" {
  extra = each(
    change(:try_it, [], [a("x", old_ip)]),
    change(:pin(full("x")), [], [a("y", old_ip)]),
    change(:pin(full("x")), [a("x", old_ip)], []),
    change(:pin(full("www")), [cname("www", "@")], [a("www", new_ip)]),
    change(:switch(full("x")), [], [a("x", new_ip)]),
    change(:add_mail_host(full("x")), [], [mx("x", 0, "@")]),
    change(:point_mail(full("x"), full("mail")), [], [mx("x", 0, "@")]),
    change(:lower_ttls, [cname("www", "@")], [a("www", new_ip)]),
    change(:lower_ttls, [], [Record { ..cname("www", "@"), ttl: 300 }]),
  )

  expect not passes_with([extra])
}

test "a record in another domain doesn't pass, since no export could give its name" {
  expect not passes_with([at_name("sole.example.", [], [a("sole.example.", old_ip)])])
}

test "mail that's to move can't be left on the old server, or lose a route" {
  (first, second) = (mx("@", 0, "@"), mx("@", 5, "box"))
  zone = [a("@", old_ip), a("box", old_ip), a("imap", old_ip), first, second]
  wanted = move_of(["@", "imap"], takes_mail: true)
  follow = change(:point_mail(domain, domain), [second], [mx("@", 5, "@")])
  expect check(zone, wanted, [switch(), switch("imap"), follow]) is not none
  expect check(zone, wanted, [switch(), switch("imap")]) is none
  expect check(zone, wanted, [switch(), switch("imap"), Step { ..follow, added: [] }]) is none
  expect check(zone, move_of(["@"], takes_mail: true), [switch(), follow]) is none
}

test "a new mail host doesn't pass without the MX record that a wildcard gave it" {
  zone = [a("@", old_ip), mx("@", 0, "post.example."), mx("*", 5, "post.example.")]
  (name, copied) = (each("mail", "inbox"), each("post.example.", "other.example.", ""))
  var added: List<Record> = [a(name, old_ip)]
  if not copied.is_empty() { added.push(mx(name, 5, copied)) }
  proposed = [change(:add_mail_host(full(name)), [], added), pause(), switch()]
  expect (check(zone, move_of(["@"]), proposed) is not none) == (copied == "post.example.")
}

test "only mail may give up the MX records that it shared, even if they lead to its own address" {
  name = each("mail", "staff")
  zone = [a("@", old_ip), a("box", old_ip), mx("@", 5, "box"), cname(name, "@")]
  proposed = [at_name(name, [cname(name, "@")], [a(name, old_ip)]), pause(), switch()]
  expect (check(zone, move_of(["@"]), proposed) is not none) == (name == "mail")
}

test "a switch can't take a name server or a CAA record with it" {
  value: Value = each(:name_server("ns.host.example"), :other("CAA", `0 issue "ca.example"`))
  bystander = Record { name: domain, value }
  zone = [a("@", old_ip), mx("@", 0, "post.example."), bystander]
  greedy = Step { ..switch(), removed: [a("@", old_ip), bystander] }
  expect check(zone, move_of(["@"]), [switch()]) is not none
  expect check(zone, move_of(["@"]), [greedy]) is none
}
