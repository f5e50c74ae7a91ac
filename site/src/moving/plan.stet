// Everything that the page exports comes from a Plan, and the only way to make one is to pass the
// checks here. So the planner can be as clever as it likes, and a slip in it can't reach a panel.
import ../dns/aliases
import ../dns/lookup
import ../dns/names { Name }
import ../dns/records { Record }
import ./delivery
import ./handover
import ./harm
import ./mail { Use }
import ./move { Move }
import ./overlap
import ./removal
import ./steps { Step }
import ./waiting

pub type Plan {
  pub readonly move: Move,
  pub readonly steps: List<Step>,
  // The records before the first step, and then after each one. They're those of the panel that the
  // registrar points at, so the first stage is the old panel, which answers until it's forgotten.
  pub readonly stages: List<List<Record>>,
}
  claim @stages.size == @steps.size + 1
  claim every i in 0..@steps.size { @stages[i + 1] == @steps[i].applied_to(@stages[i]) }
  claim every i, step in @steps { step.turns(@stages[i], @stages[i + 1]) }
  claim every i, step in @steps { step.is_as_titled(@stages[i], @move.moving) }
  claim every stage in @stages {
    every record in stage { names.has_short_form(record.name, @move.domain) }
  }
  // Mail is safe wherever the checklist is left off, and not only at its end.
  claim mail.always_keeps_routes(@stages[0], @stages, @move, steps.added_hosts(@steps))
  claim every stage in @stages {
    delivery.is_safe(@stages[0], stage, @move, steps.added_hosts(@steps))
  }
  claim every stage in @stages {
    every name: Name {
      if delivery.has_mailboxes(name, @stages[0], @move.domain, steps.added_hosts(@steps)) {
        harm.is_spared(name, @stages[0], stage, @move)
      }
    }
  }
  // Whatever the records are, mail that stays loses no route for the domain or for mail.
  claim if not @move.takes_mail {
    every stage in @stages {
      harm.loses_nothing(@move.domain, @stages[0], stage, @move.domain)
        and harm.loses_nothing("mail.{@move.domain}", @stages[0], stage, @move.domain)
    }
  }
  // Mail that's to move has all moved by the end.
  claim if @move.takes_mail {
    delivery.has_left(@stages[0], @stages[@steps.size], @move, steps.added_hosts(@steps))
  }
  // Nothing is switched until what was done for mail has had time to reach every cache.
  claim waiting.is_long_enough(@steps, @stages, @move)
  claim waiting.allows_for_dig(@steps, @move)
  // No step leaves a loop of aliases, or one that conflicts with another record.
  claim every stage in @stages { aliases.are_sound(stage, @move.domain) }
  // While either panel may answer, they hold the same records.
  claim overlap.is_safe(@steps, @stages, @move)
  // Text, name servers and the likes of CAA are always exactly those that were pasted, or those
  // that the new panel went live with.
  claim every i, stage in @stages { same_bystanders(@stages[first_in_panel(i, @move)], stage) }
  claim has_arrived(@stages[0], @stages[@steps.size], @move)
  // The last step takes the retired names away, and nothing that's still in use.
  claim removal.is_safe(@steps, @stages, @move)
  claim if not @move.retired.is_empty() {
    @steps.size > 0
      and removal.strands_nothing(@stages[@steps.size - 1], @stages[@steps.size], @move.domain)
  }

pub fn Plan.before(self) -> read List<Record> { @stages[0] }

pub fn Plan.after(self) -> read List<Record> { @stages[@steps.size] }

// What mail depends on. That includes mail, if the plan only adds it to part it from a wildcard.
pub fn Plan.uses(self) -> List<Use> {
  var found = mail.uses(@before(), @move.domain)
  usual = mail.usual_host(@move.domain)
  if steps.added_hosts(@steps).has(usual) and not @after().any(r => mail.host_of(r) == usual) {
    found.push(:app(usual))
  }

  found
}

// The names that were to move are at the new server, and the rest lead where they did, unless
// they're retired.
fn has_arrived(before: [Record], after: [Record], wanted: Move) -> Bool {
  move.host_names(before).all(name => {
    now = lookup.destination(after, name)
    if wanted.moving.has(name) {
      wanted.to.is_all_of(now)
    } else {
      wanted.retired.has(name) or now == lookup.destination(before, name)
    }
  })
}

// The first stage that's in the same panel as this one.
spec fn first_in_panel(stage: Int, wanted: Move) -> Int {
  if wanted.handover is not none and stage >= 3 { 3 } else { 0 }
}

// A bystander is a record that a move has no reason to touch.
spec fn same_bystanders(before: [Record], after: [Record]) -> Bool {
  every record: Record {
    if record.value is :text(_) | :name_server(_) | :other(..) {
      before.has(record) == after.has(record)
    }
  }
}

fn bystanders_in(records: [Record]) -> List<Record> {
  claim every record: Record {
    result.has(record)
      == (records.has(record) and record.value is :text(_) | :name_server(_) | :other(..))
  }

  records.filter(record => record.value is :text(_) | :name_server(_) | :other(..))
}

fn keeps_bystanders(before: [Record], after: [Record]) -> Bool {
  claim if result { same_bystanders(before, after) }

  bystanders_in(before) == bystanders_in(after)
}

fn always_keeps_bystanders(stages: [List<Record>], wanted: Move) -> Bool {
  claim if result {
    every i, stage in stages { same_bystanders(stages[first_in_panel(i, wanted)], stage) }
  }

  for i, stage in stages {
    is_new_panel = wanted.handover is not none and i >= handover.first_new_stage
    first = if is_new_panel { handover.first_new_stage } else { 0 }
    if not keeps_bystanders(stages[first], stage) { return false }
  }

  true
}

fn are_in_domain(stages: [List<Record>], taken: [Step], domain: Name) -> Bool {
  proved require stages.size == taken.size + 1
  proved require every i, step in taken { step.turns(stages[i], stages[i + 1]) }
  claim if result {
    every stage in stages {
      every record in stage { names.has_short_form(record.name, domain) }
    }
  }

  if not stages[0].all(record => names.can_shorten(record.name, domain)) { return false }
  for i, step in taken {
    invariant every stage in stages[..i + 1] {
      every record in stage { names.has_short_form(record.name, domain) }
    }

    if not step.added.all(record => names.can_shorten(record.name, domain)) { return false }
  }

  true
}

fn are_as_titled(stages: [List<Record>], taken: [Step], moving: [Name]) -> Bool {
  proved require stages.size == taken.size + 1
  claim if result {
    every i, step in taken { step.is_as_titled(stages[i], moving) }
  }

  for i, step in taken {
    if not step.is_as_titled(stages[i], moving) { return false }
  }

  true
}

fn are_all_sound(stages: [List<Record>], taken: [Step], domain: Name) -> Bool {
  proved require stages.size == taken.size + 1
  proved require every i, step in taken { step.turns(stages[i], stages[i + 1]) }
  claim result == (every stage in stages { aliases.are_sound(stage, domain) })

  if not aliases.faults(stages[0], domain).is_empty() { return false }
  for i, step in taken {
    if not aliases.stay_sound(stages[i], step.removed, step.added, stages[i + 1], domain) {
      return false
    }
  }

  true
}

// Gives none if the steps would break any of a Plan's claims.
pub fn check(records: [Record], wanted: Move, proposed: [Step]) -> Plan? {
  claim if result is some(plan) {
    plan.stages[0] == records and plan.move == wanted and plan.steps == proposed
  }

  stages = steps.stages(records, proposed)
  (before, after) = (stages[0], stages[proposed.size])
  added = steps.added_hosts(proposed)
  is_safe = are_in_domain(stages, proposed, wanted.domain)
    and are_as_titled(stages, proposed, wanted.moving)
    and are_all_sound(stages, proposed, wanted.domain)
    and waiting.approves(proposed, stages, wanted)
    and has_arrived(before, after, wanted)
    and overlap.approves(proposed, stages, wanted)
    and removal.approves(proposed, stages, wanted)
    and always_keeps_bystanders(stages, wanted)
    and mail.always_keeps_routes(before, stages, wanted, added)
    and stages.all(stage => mail.loses_nothing(wanted.domain, before, stage, wanted))
    and stages.all(
      stage => mail.loses_nothing(mail.usual_host(wanted.domain), before, stage, wanted)
    )
    and (not wanted.takes_mail or mail.has_left(before, after, wanted, added))
  if is_safe { Plan { move: wanted, steps: proposed, stages } } else { none }
}
