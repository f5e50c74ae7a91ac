// Lays out where each name leads, as lines that run to stops.
import ../dns/lookup { Destination }
import ../dns/names { Name }
import ../dns/records { Record }
import ../moving/mail { Route, Use }
import ../moving/move { Place }
import ../moving/planner
import ./survey { Survey }

pub table Scene | title: Str {
  today         | "Today"
  careless      | "Without the plan"
  planned       | "With the plan"
}

pub type Traffic = web | mail
pub type Stop = new_server | old_server | retired | other(Destination)

pub data Line {
  traffic: Traffic,
  label: Text,
  hops: List<Text>,  // The records that it passes through.
  stop: Stop,
  is_lost: Bool = false,  // It's mail that no longer goes where it did.
  place: Place? = none,   // The name, if the person may choose whether it moves.
}

pub data Chart { lines: List<Line>, stops: List<Stop> }

fn records_in(scene: Scene, survey: Survey) -> List<Record> {
  :ready(plan) = survey.outcome else return survey.old_panel.records
  match scene {
    :today => survey.old_panel.records
    :careless => planner.careless(survey.old_panel.records, plan.move)
    :planned => plan.after()
  }
}

fn stop_for(destination: Destination, survey: Survey) -> Stop {
  if survey.from is :known(server) and server.is_among(destination) { return :old_server }
  if survey.to is :known(server) and server.is_all_of(destination) { return :new_server }
  :other(destination)
}

// The names within the domain that a search passes through, and any wildcards that answer for them.
fn hops_from(name: Name, records: [Record], domain: Str) -> List<Text> {
  var hops = List<Text>()
  for passed in lookup.trail(records, name) {
    if not names.is_within(passed, domain) { break }
    hops.push(names.shorten(passed, domain))
    owner = lookup.answering_name(records, passed)
    if owner != passed and lookup.exists(records, owner) { hops.push(names.shorten(owner, domain)) }
  }

  hops
}

fn name_line(name: Name, records: [Record], survey: Survey) -> Line {
  role = move.role_of(name, survey.old_panel.records, survey.domain)
  Line {
    traffic: if role == :mail_host { :mail } else { :web },
    label: name,
    hops: hops_from(name, records, survey.domain)[1..],
    stop: stop_for(lookup.destination(records, name), survey),
    place: survey.places.first_where(place => place.name == name),
  }
}

fn as_retired(line: Line) -> Line {
  if line.place?.is_retired == true { Line { ..line, hops: [], stop: :retired } } else { line }
}

fn mail_line(use: Use, route: Route, records: [Record], survey: Survey) -> Line {
  hops = hops_from(route.host, records, survey.domain)
  (label, all_hops): (Text, List<Text>) = match use {
    :mailboxes(name) if lookup.mail_records(records, name).is_empty() =>
      ("anyone@{name}", ["no MX"] + hops)
    :mailboxes(name) => ("anyone@{name}", ["MX {route.priority}"] + hops)
    :service(name) => (Text(names.shorten(name, survey.domain)), ["SRV"] + hops)
    :app(name) => (name, hops[1..])
  }

  is_lost = survey.outcome is :ready(plan)
    and not mail.routes(survey.old_panel.records, use)
      .any(was => mail.may_become(was, route, plan.move))
  Line { traffic: :mail, label, hops: all_hops, stop: stop_for(route.destination, survey), is_lost }
}

// An alias that shares its target's MX records would only repeat its target's lines.
fn is_drawn(use: Use, survey: Survey) -> Bool {
  :mailboxes(name) = use else return true
  name == survey.domain
    or survey.old_panel.records.any(r => r.name == name and r.value is :mail(..))
}

fn lines_of(records: [Record], survey: Survey) -> List<Line> {
  hosts = move.host_names(survey.old_panel.records)
    .filter(name => not mail.is_app_name(name, survey.domain))
  var lines = hosts.map(name => name_line(name, records, survey))
  lines.sort_by(line => (Int(line.traffic), line.place is none))
  uses = if survey.outcome is :ready(plan) {
    plan.uses()
  } else {
    mail.uses(survey.old_panel.records, survey.domain)
  }

  for use in uses.filter(use => is_drawn(use, survey)) {
    for route in mail.routes(records, use).sorted_by(route => route.priority) {
      lines.push(mail_line(use, route, records, survey))
    }
  }

  lines
}

// The website's stops are at the top and mail's are at the bottom, so that few lines have to cross.
pub fn of(survey: Survey, scene: Scene) -> Chart {
  var lines = lines_of(records_in(scene, survey), survey)
  if scene == :planned and survey.outcome is :ready(_) { lines = lines.map(as_retired) }
  var stops = List<Stop>()
  if survey.to is :known(_) { stops.push(:new_server) }
  if lines.any(line => line.stop == :retired) { stops.push(:retired) }
  for traffic in Traffic.all {
    for line in lines {
      if line.traffic == traffic and line.stop is :other(_) and not stops.has(line.stop) {
        stops.push(line.stop)
      }
    }

    if traffic == :web and survey.from is :known(_) { stops.push(:old_server) }
  }

  Chart { lines, stops }
}
