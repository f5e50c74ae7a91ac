// The rule for the step that removes the retired names. planner.stet proposes it, and this judges
// it.
import ../dns/lookup
import ../dns/names { Name }
import ../dns/records { Record }
import ./move { Move }
import ./steps { Step }

// It's an A, AAAA, CNAME or ALIAS record of a retired name's.
spec fn is_to_go(record: Record, move: Move) -> Bool {
  move.retired.has(record.name) and record.value is :address(_) | :alias(_) | :address_alias(_)
}

// With no name retired, there's no such step. Otherwise there's one, which comes last, adds nothing
// and removes just those records. No other step edits them, even for a TTL.
pub spec fn is_safe(steps: [Step], stages: [List<Record>], move: Move) -> Bool {
  if move.retired.is_empty() {
    return every step in steps { step.task != :remove_retired }
  }

  last = steps.size - 1
  stages.size > steps.size > 0
    and steps[last].task == :remove_retired
    and steps[last].added.is_empty()
    and (every record: Record {
      steps[last].removed.has(record) == (stages[0].has(record) and is_to_go(record, move))
    })
    and (every record in stages[last + 1] { not is_to_go(record, move) })
    and every step in steps[..last] {
      step.task != :remove_retired
        and (every record in step.removed { not is_to_go(record, move) })
        and every record in step.added { not is_to_go(record, move) }
    }
}

// The website still leads where it did, and so does every name that a remaining record points at.
pub spec fn strands_nothing(before: [Record], after: [Record], domain: Name) -> Bool {
  every name: Name {
    is_pointed_at = any record in after { record.value.target() == name }
    if name == domain or name == "www.{domain}" or is_pointed_at {
      lookup.destination(after, name) == lookup.destination(before, name)
    }
  }
}

fn goes(record: Record, move: Move) -> Bool {
  claim result == is_to_go(record, move)

  move.retired.has(record.name) and record.value.locates()
}

fn spares_what_is_used(before: [Record], after: [Record], domain: Name) -> Bool {
  claim if result { strands_nothing(before, after, domain) }

  leads_where_it_did(domain, before, after)
    and leads_where_it_did("www.{domain}", before, after)
    and after.all(
      record => leads_where_it_did(record.value.target() else return true, before, after)
    )
}

fn leads_where_it_did(name: Name, before: [Record], after: [Record]) -> Bool {
  lookup.destination(after, name) == lookup.destination(before, name)
}

pub fn approves(steps: [Step], stages: [List<Record>], move: Move) -> Bool {
  proved require stages.size > steps.size
  claim if result { is_safe(steps, stages, move) }
  claim if result and not move.retired.is_empty() {
    steps.size > 0 and strands_nothing(stages[steps.size - 1], stages[steps.size], move.domain)
  }

  if move.retired.is_empty() { return steps.all(step => step.task != :remove_retired) }
  if steps.is_empty() { return false }
  last = steps.size - 1
  steps[last] == Step { task: :remove_retired, removed: stages[0].filter(r => goes(r, move)) }
    and not stages[last + 1].any(record => goes(record, move))
    and steps[..last].all(step => {
      step.task != :remove_retired and not (step.removed + step.added).any(r => goes(r, move))
    })
    and spares_what_is_used(stages[last], stages[last + 1], move.domain)
}
