import ../fixtures { a, changing, move_of, mx, new_ip, ns, old_ip, soa, txt }
import ./plan
import ./planner

fn old_panel() -> List<Record> {
  [
    a("@", old_ip),
    mx("@", 0, "post.example."),
    Record { ..ns("@", "a.old.example."), ttl: 200_000 },
  ]
}

fn new_panel() -> List<Record> {
  [a("@", new_ip), txt("@", "verify=1"), ns("@", "a.new.example."), txt("@", "v=spf1 a")]
}

fn wanted() -> Move { changing(new_panel(), [txt("@", "verify=1")]) }

fn right_steps() -> List<Step> { planner.propose(old_panel(), wanted()) }

fn passes(proposed: [Step]) -> Bool { plan.check(old_panel(), wanted(), proposed) is not none }

fn passes_with(index: Int, task: Task) -> Bool {
  var proposed = right_steps()
  proposed[index].task = task
  passes(proposed)
}

test "the four steps have to come first, in order, and only if the name servers change" {
  var proposed = right_steps()
  expect passes(proposed) and not passes(proposed[4..]) and not passes(proposed + proposed[..1])
  expect plan.check(old_panel(), move_of(["@"]), proposed) is none

  at = each(0..4)
  proposed.swap(at, at + 1)
  expect not passes(proposed)
}

test "the wait has to be two days, and outlast the old NS records" {
  expect passes_with(3, :wait(200_000, :name_servers))
  expect not passes_with(3, :wait(199_999, :name_servers))

  zone = old_panel()[..2]
  var proposed = planner.propose(zone, wanted())
  expect proposed[3].task == :wait(172_800, :name_servers)
  proposed[3].task = :wait(172_799, :name_servers)
  expect plan.check(zone, wanted(), proposed) is none
}

test "edits don't pass if the panels would differ, or if they touch what's to stay" {
  :match_panels(right) = right_steps()[1].task else panic("that step matches the panels")
  expect right.size == 4 and passes_with(1, :match_panels(right))
  wrong: List<Edit> = each(
    right[1..],
    right[..3],
    right.reversed(),
    right + [Edit.add(a("x", new_ip))],
    right + [Edit.add(old_panel()[2])],
    right + [Edit.retime(Record { ..txt("@", "verify=1"), ttl: 60 })],
    right[..3] + [Edit.add(Record { ..right[3].record(), ttl: 60 })],
    [Edit.remove(each(new_panel()[1], new_panel()[2], txt("@", "not there")))] + right,
  )

  expect not passes_with(1, :match_panels(wrong))
}

test "kept text doesn't pass if it would send mail astray" {
  zone = [a("@", old_ip), a("*", "192.0.2.9"), mx("@", 0, "_mx")]
  name = each("_mx", "_other")
  asked = changing([txt(name, "x")], [txt(name, "x")])
  expect (plan.check(zone, asked, planner.propose(zone, asked)) is none) == (name == "_mx")
}

test "the wait after a first MX record allows for either panel's SOA record" {
  (before, after) = each((86_400, 60), (60, 86_400))
  zone = [a("@", old_ip), soa("a.old.example.", before)]
  asked = changing([soa("a.new.example.", after)])
  var proposed = planner.propose(zone, asked)
  at = proposed.find_last_where(step => step.task is :wait(..)) else panic("there's a wait")
  expect proposed[at].task == :wait(86_400, :pasted)
    and plan.check(zone, asked, proposed) is not none
  proposed[at].task = :wait(86_399, :pasted)
  expect plan.check(zone, asked, proposed) is none
}
