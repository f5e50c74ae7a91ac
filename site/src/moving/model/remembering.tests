// A sender that remembers. Each answer that it uses is from the present stage, or from an earlier
// one whose TTL hasn't run out. The steps take no time, apart from the waits.
import ../plan { Plan }
import ./name_server { answers, ends, exchangers }

fn waited(made: Plan, from: Int, to: Int) -> Int {
  made.steps[from..to].sum(step => if step.task is :wait(seconds, _) { seconds } else { 0 })
}

// The stages from which the sender may still have a name's MX records, or else its addresses.
fn remembered(made: Plan, name: Str, is_for_mx: Bool, since: Int, now: Int) -> List<Int> {
  var found = List<Int>()
  for at in since..=now {
    answer = answers(made.stages[at], name).filter(record => {
      if is_for_mx { record.value is :mail(..) | :alias(_) } else { record.value.locates() }
    })

    ttl = answer.map(record => record.ttl else 14_400).min() else 14_400
    if at == now or waited(made, at, now) < ttl { found.push(at) }
  }

  found
}

// `since` is the stage at which the sender could first have heard of the name.
fn cached_ends(made: Plan, name: Str, since: Int, now: Int) -> Set<Text> {
  var found = Set<Text>()
  for at in remembered(made, name, false, since, now) {
    if answers(made.stages[at], name).filter_map(r => r.value.alias_target()).first()
        is some(next) {
      for end in cached_ends(made, next, at, now) { found.add(end) }
    } else {
      found.add(ends(made.stages[at], name).join(" "))
    }
  }

  found
}

// Each priority and end that the sender might try. `asked` is the name whose MX records it's got
// to.
pub fn cached_mail_ends(made: Plan, name: Str, asked: Str, since: Int, now: Int) -> Set<Text> {
  var found = Set<Text>()
  for at in remembered(made, asked, true, since, now) {
    answer = answers(made.stages[at], asked)
    if answer.first()?.value is some(:alias(next)) {
      for end in cached_mail_ends(made, name, next, at, now) { found.add(end) }
      continue
    }

    var hosts = exchangers(made.stages[at], asked)
    if hosts.is_empty() { hosts.push((0, name)) }
    for (priority, host) in hosts {
      for end in cached_ends(made, host, at, now) { found.add("{priority} {end}") }
    }
  }

  found
}
