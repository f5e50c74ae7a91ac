// Says in a sentence or two how a job stands.
import addr { Addr }
import ../dns/aliases { Fault }
import ../dns/lookup
import ../dns/names { Name }
import ../dns/records { Record }
import ../moving/harm
import ../moving/mail { Use }
import ../moving/mail_text
import ../moving/plan { Plan }
import ../moving/planner
import ./survey { Obstacle, Outcome }

pub type Tone = waiting | blocked | caught | clear
pub data Verdict { tone: Tone, headline: Text, detail: Text }

pub fn of(outcome: Outcome) -> Verdict {
  // It's only green if each MX record's host in the domain leads to an address, or out of it.
  claim if result.tone == :clear and outcome is :ready(plan) {
    every record in plan.stages[0] {
      if record.value is :mail(_, host) and lookup.destination(plan.stages[0], host) is :host(end) {
        not (names.is_within(host, plan.move.domain) and names.is_within(end, plan.move.domain))
      }
    }
  }

  // Nor is it if the new panel, as pasted, would send the domain's mail elsewhere, or nowhere.
  claim if result.tone == :clear
      and outcome is :ready(plan)
      and plan.move.handover is some(change) {
    sends_alike(change.panel, plan.stages[0], plan.move.domain)
  }

  // Nor if any step leaves a lookup of mail's text without some that it found.
  claim if result.tone == :clear and outcome is :ready(plan) { always_finds_text(plan) }

  match outcome {
    :ready(plan) => of_plan(plan)
    :blocked(obstacle) => {
      is_waiting = obstacle is :no_paste | :no_domain | :no_old_server | :no_new_server
      tone: Tone = if is_waiting { :waiting } else { :blocked }
      Verdict { tone, headline: headline(obstacle), detail: detail(obstacle) }
    }
  }
}

spec fn always_finds_text(plan: Plan) -> Bool {
  every name in mail_text.lookups(plan.stages[0], plan.move.domain) {
    every stage in plan.stages { harm.keeps_text(name, plan.stages[0], stage) }
  }
}

// Mail reaches the same addresses and outside hosts by either panel, and there's at least one.
spec fn sends_alike(new: [Record], current: [Record], domain: Name) -> Bool {
  (every address: Addr {
    harm.reaches(new, domain, address) == harm.reaches(current, domain, address)
  })
    and (every host: Name {
      harm.reaches_outside(new, domain, host, domain)
        == harm.reaches_outside(current, domain, host, domain)
    })
    and ((any address: Addr { harm.reaches(new, domain, address) })
      or any host: Name { harm.reaches_outside(new, domain, host, domain) })
}

table headline(obstacle: Obstacle) -> Str {
  :no_paste            => "Paste the domain's records to begin."
  :no_domain           => "Which domain are these records for?"
  :needs_mending       => "Export is blocked until these are mended."
  :no_records          => "There are no records in the paste."
  :no_old_server       => "Which server is the website on now?"
  :no_new_server       => "Which server is the website moving to?"
  :same_server         => "The old and new servers are the same."
  :nothing_there       => "No pasted record leads to the old server."
  :nothing_chosen      => "Nothing is set to move."
  :bad_name_servers(_) => "Export is blocked until the new name servers are right."
  :unsafe              => "No safe plan was found."
}

table detail(obstacle: Obstacle) -> Text {
  :no_paste                  => "Select the whole table in the hosting panel, and copy it. Nothing leaves this browser."
  :no_domain                 => "Short names such as www and @ are completed with it."
  :needs_mending             => "Correct the paste, and make the same correction in the panel if it's wrong there."
  :no_records                => "Copy the rows as well as their header."
  :no_old_server             => "The names that lead there are the ones that can move."
  :no_new_server             => "The new host's welcome email usually gives its address."
  :same_server               => "They share an address or a name, so some visitors wouldn't move."
  :nothing_there             => "Check it against the routes below, which show where each name leads today."
  :nothing_chosen            => "Tick at least one name in the routes below."
  :bad_name_servers(mistake) => mistake.reason()
  :unsafe                    => "The steps that were worked out didn't pass their own checks, so there's nothing to export."
}

// What would be dragged along if the website were switched with no thought for mail.
fn at_risk(plan: Plan) -> List<Use> {
  careless = planner.careless(plan.before(), plan.move)
  plan.uses().filter(use => {
    not mail.keeps_routes(use, plan.before(), careless, plan.move)
  })
}

fn of_plan(plan: Plan) -> Verdict {
  claim if result.tone == :clear { missing_hosts(plan.stages[0], plan.move.domain).is_empty() }
  claim if result.tone == :clear and plan.move.handover is some(change) {
    sends_alike(change.panel, plan.stages[0], plan.move.domain)
  }

  claim if result.tone == :clear { always_finds_text(plan) }

  of_mail(plan)
    .with_warning(host_warning(plan))
    .with_warning(new_panel_warning(plan))
    .with_warning(text_warning(plan))
    .with_aside(about_outside_host(plan))
    .with_aside(about_left_out(plan.move.left_out.size))
    .with_aside(about_new_left_out(plan.move.handover?.left_out.size else 0))
}

// What's wrong, and what to do. A warning takes a green notice's place, and only goes on to repeat
// it if `repeats_green`. That's to say that mail won't move, though it was asked to.
data Warning { finding: Text, hint: Text, repeats_green: Bool }

fn Verdict.with_warning(take self, found: Warning?) -> Verdict {
  claim if result.tone == :clear { old @tone == :clear and found is none }

  warning = found else return self
  if @tone != :clear { return @with_aside("{warning.finding} {warning.hint}") }
  detail = if warning.repeats_green { "{warning.hint} {@headline} {@detail}" } else { warning.hint }
  Verdict { tone: :caught, headline: warning.finding, detail }
}

// An aside goes at the end, and leaves a green notice green.
fn Verdict.with_aside(take self, found: Text?) -> Verdict {
  if found is some(aside) { @detail += " {aside}" }
  self
}

fn host_warning(plan: Plan) -> Warning? {
  missing = missing_hosts(plan.before(), plan.move.domain)
  if missing.is_empty() { return none }
  Warning {
    finding: missing.map(host => "{host} has no address in the paste.").join(" "),
    hint: "An MX record sends mail there, so look for a missing record or final dot.",
    repeats_green: false,
  }
}

// What the new panel would do with the domain's mail if it went live as it is.
fn new_panel_warning(plan: Plan) -> Warning? {
  claim if result is none and plan.move.handover is some(change) {
    sends_alike(change.panel, plan.stages[0], plan.move.domain)
  }

  change = try plan.move.handover
  would = mail.reach(change.panel, plan.move.domain)
  does = mail.reach(plan.before(), plan.move.domain)
  if not would.is_empty() and would.is_within(does) and does.is_within(would) { return none }

  finding = if would.is_empty() {
    "The new panel has nowhere to send mail."
  } else {
    "The new panel would send mail to {would.text()}."
  }

  hint = if does.is_empty() {
    "The old one has nowhere to send it, so look for a record that wasn't pasted."
  } else {
    "It should go to {does.text()}, as it does today. Step 2 sees to that, so don't change the name servers before then."
  }

  Warning { finding, hint, repeats_green: plan.move.takes_mail }
}

// The names whose text a step puts out of reach.
fn text_warning(plan: Plan) -> Warning? {
  claim if result is none { always_finds_text(plan) }

  losses = mail_text.lookups(plan.before(), plan.move.domain).filter_map(name => {
    "{name} loses its text at step {try mail_text.first_loss(name, plan.stages)}."
  })

  if losses.is_empty() { return none }
  Warning {
    finding: losses.join(" "),
    hint: "Mail servers look it up there, and the plan never copies text, so add it by hand in that step.",
    repeats_green: plan.move.takes_mail,
  }
}

// A mistyped domain, or a misplaced dot, makes one of the restaurant's own names look like this.
fn about_outside_host(plan: Plan) -> Text? {
  host = try outside_host(plan.before(), plan.move.domain)
  "Mail goes outside the domain, to {host}. Check that it's the mail provider."
}

table about_left_out(count: Int) -> Text? {
  0    => none
  1    => "1 row is left out, and the plan doesn't protect it."
  else => "{count} rows are left out, and the plan doesn't protect them."
}

table about_new_left_out(count: Int) -> Text? {
  0    => none
  1    => "1 row of the new panel is left out, to be deleted by hand."
  else => "{count} rows of the new panel are left out, to be deleted by hand."
}

// The MX records' hosts that are in the domain, and lead neither to an address nor out of it.
fn missing_hosts(records: [Record], domain: Name) -> List<Name> {
  claim every record in records {
    if record.value is :mail(_, host) and lookup.is_dead_end(records, host, domain) {
      result.has(host)
    }
  }

  var found = List<Name>()
  for record in records {
    if record.value is :mail(_, host)
        and lookup.is_dead_end(records, host, domain)
        and not found.has(host) {
      found.push(host)
    }
  }

  found
}

fn outside_host(records: [Record], domain: Name) -> Name? {
  for route in mail.routes(records, :mailboxes(domain)).sorted_by(route => route.priority) {
    if route.destination is :host(host) and mail.is_outside(host, domain) { return host }
  }

  none
}

fn of_mail(plan: Plan) -> Verdict {
  // If the panel has MX records that weren't pasted, the one that the plan adds would divert mail.
  if lookup.mail_records(plan.before(), plan.move.domain).is_empty() {
    return Verdict {
      tone: :caught,
      headline: "No MX record was pasted. Is that all of the records?",
      detail: "Some panels keep mail on a separate page, so look before you change anything. With no MX record, mail goes to the domain's own address, and the plan assumes that it does.",
    }
  }

  if plan.move.takes_mail { return of_mail_move(plan) }
  website = if plan.move.moving.is_empty() {
    "No name is switched"
  } else {
    "The website goes to {plan.move.to.text()}"
  }

  first = at_risk(plan).first() else return Verdict {
    tone: :clear,
    headline: "Mail doesn't depend on anything that's moving.",
    detail: "{website}, and mail arrives where it does today.",
  }

  Verdict {
    tone: :caught,
    headline: "Caught: {first.text()} depends on a name that's about to move.",
    detail: "This plan separates them first, so mail arrives where it does today, after every step.",
  }
}

fn of_mail_move(plan: Plan) -> Verdict {
  if not mail.is_delivered_to(plan.move.from, plan.before(), plan.move.domain) {
    return Verdict {
      tone: :clear,
      headline: "Mail isn't delivered to the old server, so it stays where it is.",
      detail: "Only what leads to the old server can move. That includes any leftover names, such as webmail.",
    }
  }

  Verdict {
    tone: :caught,
    headline: "Mail moves to the new server too, as you asked.",
    detail: "What's delivered to the old server will go to {plan.move.to.text()}. Its mailboxes have to be there first.",
  }
}

pub fn fault_text(fault: Fault) -> Text {
  match fault {
    :circle(path) => "These aliases go round in a loop: {(path + path[..1]).join(" → ")}."
    :conflict(alias, other) => {
      "{alias.name} is an alias ({alias.value.kind()}), so it can't also have that {other.value.kind()} record. Keep one of them."
    }
    :at_top(alias) => {
      "{alias.name} can't be a CNAME, which would hide its mail and its name servers. If the panel flattens it, write ALIAS instead."
    }
  }
}

// The records that a fault is about.
pub fn is_involved(record: Record, fault: Fault) -> Bool {
  match fault {
    :circle(path) => record.value.alias_target() is some(target)
      and path.has(target)
      and (path.has(record.name) or record.name.starts_with("*"))
    :conflict(alias, other) => record == alias or record == other
    :at_top(alias) => record == alias
  }
}
