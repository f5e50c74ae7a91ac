// Proposes the steps of a move. The records must have no alias loops or conflicts.
import ../dns/records { Record }
import ./mail
import ./mail_hosts
import ./move { Move }
import ./pointing
import ./steps { Step }
import ./timing

// The steps so far, and the records as they leave them.
type Draft { records: List<Record>, steps: List<Step> = [] }

fn Draft.take_step(edit self, step: Step) {
  @records = step.applied_to(@records)
  @steps.push(step)
}

fn Draft.pin_what_stays(edit self, wanted: Move) {
  leaving = wanted.moving + wanted.retired
  towed = move.host_names(@records).filter(name => {
    not leaving.has(name) and pointing.follows(name, leaving, @records)
  })

  for name in towed { @take_step(pointing.pin(name, @records, wanted)) }
}

fn Draft.secure_mail(edit self, pasted: [Record], wanted: Move) {
  var pointers = mail_hosts.pointers(@records, wanted.domain)
  while not pointers.is_empty() {
    for step in mail_hosts.secure(pointers.remove(0), @records, pasted, wanted) {
      @take_step(step)

      // The MX records that a new host copies from a wildcard may depend on the website too.
      if step.task is :add_mail_host(_) {
        pointers.extend(step.added.filter(r => r.value is :mail(..)))
      }
    }
  }
}

fn Draft.switch_what_moves(edit self, wanted: Move) {
  leading = wanted.moving.filter(name => not pointing.follows(name, wanted.moving, @records))
  for name in leading { @take_step(pointing.switch(name, @records, wanted)) }
}

pub fn propose(records: [Record], wanted: Move) -> List<Step> {
  handover = wanted.handover else return move_website(records, wanted)

  // The move has to make room for the kept text, and wait as long as either panel's SOA record
  // says.
  handover.steps(records, wanted.domain)
    + move_website(records + handover.extras(wanted.domain), wanted)
}

fn move_website(records: [Record], wanted: Move) -> List<Step> {
  var safeguards = Draft { records }
  safeguards.pin_what_stays(wanted)
  if not wanted.takes_mail {
    safeguards.secure_mail(records, wanted)
    if mail_hosts.part_from_wildcard(safeguards.records, records, wanted) is some(step) {
      safeguards.take_step(step)
    }
  }

  var switches = Draft { records: safeguards.records }
  switches.switch_what_moves(wanted)
  if wanted.takes_mail { switches.secure_mail(records, wanted) }

  moves_mailboxes = wanted.takes_mail and mail.is_delivered_to(wanted.from, records, wanted.domain)
  timing.schedule(
    safeguards.steps, safeguards.records, switches.steps, switches.records, moves_mailboxes,
    wanted.has_dig_row,
  ) + remove_retired(records, wanted)
}

fn remove_retired(records: [Record], wanted: Move) -> List<Step> {
  if wanted.retired.is_empty() { return [] }
  removed = records.filter(record => wanted.retired.has(record.name) and record.value.locates())
  [Step { task: :remove_retired, removed }]
}

// The records as they'd be if the website were switched with no thought for mail.
pub fn careless(records: [Record], wanted: Move) -> List<Record> {
  var draft = Draft { records }
  draft.switch_what_moves(wanted)
  draft.records
}
