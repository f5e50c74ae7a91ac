// The words of the checklist.
import ../dns/names
import ../dns/records { Record }
import ../moving/move { Move }
import ../moving/plan { Plan }
import ../moving/steps { Step, Task }
import ../moving/timing
import ./listing

pub table Phase | title: Str {
  before        | "Ahead of the move"
  day           | "Moving day"
  after         | "Settling in"
}

pub fn phase_of(plan: Plan, index: Int) -> Phase {
  so_far = plan.steps[..index + 1]
  if so_far.any(step => step.task == :try_it) { return :after }
  if so_far.any(step => step.task == :prepare_site) { :day } else { :before }
}

pub fn title(task: Task, move: Move) -> Text {
  match task {
    :pin(name) => "Give {name} a record of its own"
    :add_mail_host(name) => "Add {name} for mail"
    :point_mail(owner, host) if owner.starts_with("_") => {
      "Point {names.shorten(owner, move.domain)} at {host}"
    }
    :point_mail(owner, host) => "Send mail for @{owner} to {host}"
    :lower_ttls => "Lower the TTLs to {listing.duration(timing.short_ttl)}"
    :wait(seconds, _) => "Wait {listing.duration(seconds)}"
    :prepare_site => "Check that the site is ready on {move.to.text()}"
    :prepare_mailboxes => "Create every mailbox on the new server"
    :switch(name) => "Point {name} at the new server"
    :try_it => "Open the website, and send a test email each way"
    :restore_ttls => "Put the TTLs back"
  }
}

pub table reason(task: Task) -> Str {
  :pin(_)            => "It's an alias, and would be dragged along. Edit it in place, so that it's never missing."
  :add_mail_host(_)  => "Mail needs a name that doesn't depend on the website's."
  :point_mail(_, _)  => "Then mail no longer depends on the website. Edit any old record in place."
  :lower_ttls        => "The switch will spread in minutes, and can be undone as quickly."
  :wait(_, false)    => "Other servers may remember the old records for that long."
  :wait(_, true)     => "Other servers may remember the old records. The paste doesn't say for how long, so this is a cautious guess."
  :prepare_site      => "Preview it there, and make sure that the host expects this domain."
  :prepare_mailboxes => "Copy the old messages over too. Mail for a missing mailbox will bounce."
  :switch(_)         => "Any aliases that are moving with it need no change."
  :try_it            => "Try the booking form too, and check that the browser shows no certificate warning."
  :restore_ttls      => "Leave this for a day or two, until you're sure that you won't go back."
}

// One edit in a panel. A record whose value stays the same only has its TTL changed.
pub type Edit = remove(Record) | add(Record) | retime(Record)

pub fn edits(step: Step) -> List<Edit> {
  if step.task is :lower_ttls | :restore_ttls { return step.added.map(r => Edit.retime(r)) }
  step.removed.map(r => Edit.remove(r)) + step.added.map(r => Edit.add(r))
}

pub fn Edit.record(self) -> Record {
  match self {
    :remove(record) | :add(record) | :retime(record) => record
  }
}

pub fn Edit.verb(self) -> Str {
  match self {
    :remove(_) => "Remove"
    :add(_) => "Add"
    :retime(_) => "Set TTL"
  }
}

pub fn ttl_text(record: Record) -> Text {
  if record.ttl is some(seconds) { "{seconds}" } else { "default" }
}

fn edit_line(change: Edit, domain: Str) -> Text {
  record = change.record()
  (name, value) = (names.shorten(record.name, domain), record.value.for_panel())
  "       {change.verb().pad_end(7)}  {name}  {record.value.kind()}  {value}  (TTL {ttl_text(record)})\n"
}

pub fn step_text(step: Step, move: Move) -> Text {
  changes = edits(step).map(change => edit_line(change, move.domain)).join("")
  "{title(step.task, move)}\n       {reason(step.task)}\n{changes}"
}

// The checklist as plain text, for a ticket or an email. The first `done` steps are ticked.
pub fn as_text(plan: Plan, done: Int) -> Text {
  var text = "Moving {plan.move.domain} from {plan.move.from.text()} to {plan.move.to.text()}\n"
  for index, step in plan.steps {
    phase = phase_of(plan, index)
    if index == 0 or phase != phase_of(plan, index - 1) { text.add("\n{phase.title}\n") }
    box = if index < done { "[x]" } else { "[ ]" }
    text.add("{box} {index + 1}. {step_text(step, plan.move)}")
  }

  text
}
