// The rule for the wait. timing.stet proposes one, and this judges it.
import ../dns/records { Record, assumed_ttl }
import ./move { Move }
import ./steps { Step }

// A step that the switch relies on. Mail that's moving is pointed at the new server afterward.
spec fn comes_first(step: Step, move: Move) -> Bool {
  step.task is :pin(_) | :lower_ttls
    or (step.task is :add_mail_host(_) | :point_mail(..) and not move.takes_mail)
}

// Every answer that a step makes untrue has left the caches, this long after it. Those are the
// records that it removes, any wildcard that answered for a new host, and "there's no MX record".
// Where the paste doesn't say how long one lasts, it's taken to be four hours.
spec fn has_spread(step: Step, before: [Record], seconds: Int) -> Bool {
  ends_silence = step.task is :point_mail(..) and step.removed.size == 0
  (every record in step.removed { (record.ttl else 14_400) <= seconds })
    and (if ends_silence { 14_400 <= seconds })
    and every record in before {
      is_wildcard = record.name.starts_with("*") and record.value.locates()
      (if step.task is :add_mail_host(_) and is_wildcard { (record.ttl else 14_400) <= seconds })
        and (if ends_silence and record.absence_ttl() is some(ttl) { ttl <= seconds })
    }
}

// Between each step that comes first and each switch, there's a wait that's long enough for it.
// What's remembered may also be from the first stage, which may be another panel's.
pub spec fn is_long_enough(steps: [Step], stages: [List<Record>], move: Move) -> Bool {
  stages.size > steps.size and every early, step in steps {
    every late, other in steps {
      if comes_first(step, move) and other.task is :switch(_) {
        any at in early + 1..late {
          steps[at].task is :wait(seconds, _)
            and has_spread(step, stages[early], seconds)
            and has_spread(step, stages[0], seconds)
        }
      }
    }
  }
}

// After dig, each switch comes at least four hours after the last step that it relies on.
pub spec fn allows_for_dig(steps: [Step], move: Move) -> Bool {
  every late, step in steps {
    if move.has_dig_row and step.task is :switch(_) {
      any at in 0..late {
        steps[at].task is :wait(seconds, _) and seconds >= 14_400 and every early, other in steps {
          if comes_first(other, move) { early < at }
        }
      }
    }
  }
}

fn is_groundwork(step: Step, move: Move) -> Bool {
  match step.task {
    :pin(_) | :lower_ttls => true
    :add_mail_host(_) | :point_mail(..) => not move.takes_mail
    else => false
  }
}

fn is_enough(seconds: Int, step: Step, before: [Record]) -> Bool {
  claim result == has_spread(step, before, seconds)

  step.removed.all(r => r.lifetime() <= seconds) and match step.task {
    :add_mail_host(_) => before.all(
      r => not r.name.starts_with("*") or not r.value.locates() or r.lifetime() <= seconds
    )
    :point_mail(..) if step.removed.is_empty() =>
      assumed_ttl <= seconds and before.all(r => (r.absence_ttl() else 0) <= seconds)
    else => true
  }
}

pub fn approves(steps: [Step], stages: [List<Record>], move: Move) -> Bool {
  proved require stages.size > steps.size
  claim if result { is_long_enough(steps, stages, move) }
  claim if result { allows_for_dig(steps, move) }

  first_switch = steps.find_where(step => step.task is :switch(_)) else return true
  last_wait = steps[..first_switch].find_last_where(step => step.task is :wait(..))
  if move.has_dig_row {
    at = last_wait else return false
    if steps[at].task is :wait(seconds, _) and seconds < assumed_ttl { return false }
  }

  for early, step in steps {
    if not is_groundwork(step, move) { continue }
    at = last_wait else return false
    :wait(seconds, _) = steps[at].task else panic("that step is a wait")
    if early > at or not is_enough(seconds, step, stages[early]) { return false }
    if not is_enough(seconds, step, stages[0]) { return false }
  }

  true
}
