// The words of the checklist.
import ../dns/names { Name }
import ../dns/records { Record }
import ../moving/edits { Edit, is_left }
import ../moving/handover
import ../moving/move { Move }
import ../moving/plan { Plan }
import ../moving/pointing
import ../moving/steps { Step, Task }
import ../moving/timing
import ./forms
import ./listing
import ./panel

pub table Phase | title: Str {
  handover      | "Changing the name servers"
  before        | "Ahead of the move"
  day           | "Moving day"
  after         | "Settling in"
}

pub fn phase_of(plan: Plan, index: Int) -> Phase {
  if plan.move.handover is not none and index < handover.step_count { return :handover }
  so_far = plan.steps[..index + 1]
  if so_far.any(step => step.task == :try_it) { return :after }
  if so_far.any(step => step.task == :prepare_site) { :day } else { :before }
}

pub fn title(task: Task, move: Move) -> Text {
  claim if task is :wait(seconds, _) {
    result.starts_with("Wait ") and listing.is_duration(result.bytes[5..], seconds)
  }

  match task {
    :turn_off_dnssec => "Turn DNSSEC off at the registrar, if it's on"
    :match_panels(_) => "Make the new panel match the old one"
    :change_name_servers => {
      change = move.handover else panic("that step comes of a change of name servers")
      "Change the name servers at the registrar to {change.name_servers.join(", ")}"
    }
    :pin(name) => "Give {name} a record of its own"
    :add_mail_host(name) => "Add {name} for mail"
    :point_mail(owner, host) if owner.starts_with("_") => {
      "Point {names.shorten(owner, move.domain)} at {host}"
    }
    :point_mail(owner, host) => "Send mail for @{owner} to {host}"
    :lower_ttls => "Lower the TTLs to {listing.duration(timing.short_ttl)}"
    :wait(seconds, _) => "Wait {listing.duration(seconds)}"
    :prepare_site => "Check that the site is ready on {move.to.text()}"
    :prepare_mailboxes => "Create every mailbox on the new server"
    :switch(name) => "Point {name} at the new server"
    :try_it => "Open the website, and send a test email each way"
    :restore_ttls => "Put the TTLs back"
    :remove_retired => "Remove the retired names"
  }
}

// What a step is for, and then whatever has to be minded in taking it.
pub fn reason(task: Task, plan: Plan) -> Text {
  var text = Text(purpose(task, plan))
  if host_for_policy(task, plan) is some(host) {
    text += " Add {host} to the MTA-STS policy first, or senders that enforce it will hold their mail."
  }

  if has_rows_to_delete(task, plan.move) {
    text += " These rows were left out, so first delete them from the new panel by hand, unless one is the domain's own NS or SOA record:"
  }

  if plan.move.handover is not none and edits_live_panel(task) {
    text += " Do this in the new panel."
  }

  text
}

fn purpose(task: Task, plan: Plan) -> Str {
  match task {
    :turn_off_dnssec => "Do this 2 days before step 3. While the old keys are remembered, many servers would reject the new panel's answers."
    :match_panels([]) if has_rows_to_delete(task, plan.move) =>
      "The panels match, apart from the rows below."
    :match_panels([]) => "The panels match, so there's nothing to edit."
    :match_panels(_) => "It isn't live yet, so this disturbs nothing. Leave the old panel as it is. To check your work, paste the new one again."
    :change_name_servers => "Any old record that wasn't pasted, or was left out, will stop working."
    :wait(_, :name_servers) => "Either panel may answer for that long, so keep the old one running, and edit neither. The steps after this one are made in the new panel."
    :pin(name) if pointing.follows(name, plan.move.retired, plan.before()) =>
      "It's an alias of a name that's retired. Edit it in place, so that it's never missing."
    :pin(_) =>
      "It's an alias, and would be dragged along. Edit it in place, so that it's never missing."
    :add_mail_host(_) => "Mail needs a name that doesn't depend on the website's."
    :point_mail(_, _) => "Then mail no longer depends on the website. Edit any old record in place."
    :lower_ttls => "The switch will spread in minutes, and can be undone as quickly."
    :wait(_, :pasted) => "Other servers may remember the old records for that long."
    :wait(_, :assumed) => "Other servers may remember the old records. The paste doesn't say for how long, so this is a cautious guess."
    :wait(_, :dig) => "Other servers may remember the old records. Some rows look like the output of dig, which may show only what's left of a TTL, so the wait is at least 4 hours. The panel has the true TTLs."
    :prepare_site => "Preview it there, and make sure that the host expects this domain."
    :prepare_mailboxes => "Copy the old messages over too. Mail for a missing mailbox will bounce."
    :switch(_) => "Any aliases that are moving with it need no change."
    :try_it => "Try the booking form too, and check that the browser shows no certificate warning."
    :restore_ttls => "Leave this for a day or two, until you're sure that you won't go back."
    :remove_retired => "Their addresses and aliases go, and any other records stay. The backup has them all, should you need one again."
  }
}

// The host that a step sends the domain's mail to, if it has an MTA-STS policy. That's a list of
// the hosts that its mail may go to, which this record tells senders to fetch.
fn host_for_policy(task: Task, plan: Plan) -> Name? {
  :point_mail(owner, host) = task else return none
  if owner != plan.move.domain { return none }
  name = "_mta-sts.{owner}"
  if plan.after().any(record => record.name == name and record.value is :text(_)) {
    host
  } else {
    none
  }
}

fn has_rows_to_delete(task: Task, move: Move) -> Bool { not rows_to_delete(task, move).is_empty() }

fn edits_live_panel(task: Task) -> Bool {
  task is :pin(_) | :add_mail_host(_) | :point_mail(..) | :lower_ttls | :switch(_) | :restore_ttls
    or task == :remove_retired
}

// The lines of the rows that a step quotes, since they gave no record for it to remove.
pub fn rows_to_delete(task: Task, move: Move) -> List<List<Text>> {
  claim if task is :match_panels(_) and move.handover is some(change) {
    result == change.left_out
  } else {
    result.is_empty()
  }

  if task is :match_panels(_) and move.handover is some(change) { change.left_out } else { [] }
}

pub fn edits(plan: Plan, index: Int) -> List<Edit> {
  require 0 <= index < plan.steps.size

  // Making them takes a panel from one of the plan's stages to the next. The exceptions are the
  // edits that were checked against the new panel before it's live, and the registrar's step.
  spec task = plan.steps[index].task
  claim if task is :match_panels(changes) { result == changes }
  claim if task is :change_name_servers { result.is_empty() }
  claim if task is not :match_panels(_) | :change_name_servers {
    every record: Record {
      plan.stages[index + 1].has(record) == is_left(record, plan.stages[index], result)
    }
  }

  // What's to be removed is there, and is removed before anything is added.
  claim every i, change in result {
    if change is :remove(record) {
      (if task is :match_panels(_) {
        plan.move.handover is some(asked) and asked.panel.has(record)
      } else {
        plan.stages[index].has(record)
      }) and every earlier in result[..i] { earlier is :remove(_) }
    }
  }

  claim every change in result { names.has_short_form(change.record().name, plan.move.domain) }

  step = plan.steps[index]
  match step.task {
    :match_panels(changes) => changes
    :change_name_servers => []
    :lower_ttls | :restore_ttls => step.added.map(r => Edit.retime(r))
    else => step.removed.map(r => Edit.remove(r)) + step.added.map(r => Edit.add(r))
  }
}

spec fn line_for(change: Edit, domain: Name) -> [u8] {
  (verb, record) = match change {
    :remove(record) => ("Remove ", record)
    :add(record) => ("Add    ", record)
    :retime(record) => ("Set TTL", record)
  }

  "       "
    + verb.bytes
    + "  "
    + forms.short(record.name, domain)
    + "  "
    + forms.kind(record.value)
    + "  "
    + forms.content(record.value)
    + "  (TTL "
    + forms.ttl(record, "default")
    + ")\n"
}

fn edit_line(change: Edit, domain: Name) -> Text {
  claim if names.has_short_form(change.record().name, domain) { result == line_for(change, domain) }

  fields = panel.of(change.record(), domain)
  "       {change.verb().pad_end(7)}  {fields.name}  {fields.kind}  {fields.value}  (TTL {fields.ttl})\n"
}

pub fn step_text(plan: Plan, index: Int) -> Text {
  require 0 <= index < plan.steps.size

  // A step's title and reason are followed by any rows to delete, a line for each of its edits, and
  // nothing else.
  spec task = plan.steps[index].task
  claim result
    == title(task, plan.move).bytes
      + "\n       "
      + reason(task, plan).bytes
      + "\n"
      + forms.quoted_lines(rows_to_delete(task, plan.move), "       > ")
      + edits(plan, index).flat_map(change => line_for(change, plan.move.domain))

  step = plan.steps[index]
  var text = "{title(step.task, plan.move)}\n       {reason(step.task, plan)}\n"
  text.add(listing.quoted_lines(rows_to_delete(step.task, plan.move), "       > "))
  spec start = text.bytes
  changes = edits(plan, index)
  for at, change in changes {
    invariant text == start + changes[..at].flat_map(done => line_for(done, plan.move.domain))

    text.add(edit_line(change, plan.move.domain))
  }

  text
}

// A step's box, number and text, perhaps under a phase's title.
spec fn is_item(item: [u8], plan: Plan, index: Int, done: Int) -> Bool {
  box = if index < done { "[x] " } else { "[ ] " }
  numbered = box.bytes + signed_decimal(index + 1) + ". " + step_text(plan, index).bytes
  item == numbered or any phase: Phase { item == "\n" + phase.title.bytes + "\n" + numbered }
}

fn item(plan: Plan, index: Int, done: Int) -> Text {
  require 0 <= index < plan.steps.size
  claim is_item(result, plan, index, done)

  box = if index < done { "[x]" } else { "[ ]" }
  numbered = "{box} {index + 1}. {step_text(plan, index)}"
  phase = phase_of(plan, index)
  if index > 0 and phase == phase_of(plan, index - 1) { return numbered }
  "\n{phase.title}\n{numbered}"
}

fn heading(move: Move) -> Text {
  "Moving {move.domain} from {move.from.text()} to {move.to.text()}\n"
}

// The checklist as plain text, for a ticket or an email. The first `done` steps are ticked.
pub fn as_text(plan: Plan, done: Int) -> Text {
  // After its heading, it has the rows that were left out, each step once and in the plan's order,
  // and nothing else.
  claim any items: List<Text> {
    items.size == plan.steps.size
      and (every index, text in items { is_item(text, plan, index, done) })
      and result
        == heading(plan.move).bytes
          + forms.quotation(plan.move.left_out, "> ")
          + items.flat_map(text => text.bytes)
  }

  items = List.filled_by(plan.steps.size, index => item(plan, index, done))
  listing.joined(heading(plan.move) + listing.quotation(plan.move.left_out, "> "), items)
}
