// Takes a job through every stage, as far as it can go.
import ../dns/aliases
import ../dns/lookup
import ../dns/names { Name }
import ../dns/records { Record }
import ../moving/move { Move, Place }
import ../moving/name_servers
import ../moving/plan { Plan }
import ../moving/planner
import ../moving/retiring
import ../moving/servers { Mistake, Server }
import ./change { Change }
import ./job { Job, Mark }
import ./pasted { Pasted, Side }

pub type Obstacle =
  | no_paste
  | no_domain
  | needs_mending  // There are unread rows, or faults among the aliases, in either paste.
  | no_records
  | no_old_server
  | no_new_server
  | same_server
  | nothing_there
  | nothing_chosen
  | bad_name_servers(name_servers.Mistake)
  | unsafe  // The planner's steps didn't pass their checks.

pub type Outcome = ready(Plan) | blocked(Obstacle)
pub type Typed = known(Server) | mistaken(Mistake)

pub fn Typed.server(self) -> Server? {
  if self is :known(server) { server } else { none }
}

pub data Survey {
  domain: Name,  // It's empty until a valid one has been entered.
  old_panel: Pasted,
  change: Change?,  // It's none if the name servers stay.
  from: Typed,
  to: Typed,
  places: List<Place>,
  outcome: Outcome,
}

pub fn Survey.first_side(self) -> Side {
  if @change is none { :only } else { :old_panel }
}

fn typed(text: Str, records: [Record], domain: Str) -> Typed {
  :known(servers.parse(text, records, domain) catch mistake { return :mistaken(mistake) })
}

// After a change of name servers, the domain's own NS and SOA records are the new panel's.
fn records_to_edit(records: [Record], asked: Change?, domain: Name) -> List<Record> {
  new_panel = asked?.new_panel else return records
  records.filter(record => not record.is_authority_of(domain))
    + new_panel.records.filter(record => record.is_authority_of(domain))
}

pub fn of(job: Job) -> Survey {
  // There's only a plan to export if every row has been dealt with and the aliases are sound. It
  // starts from the pasted records, and only moves mail if that was asked for.
  claim if result.outcome is :ready(made) {
    made.stages[0] == result.old_panel.records
      and made.move.domain == result.domain
      and made.move.takes_mail == job.takes_mail()
      and made.move.has_dig_row
        == (result.old_panel.reading.has_dig_row
          or (result.change is some(asked) and asked.new_panel.reading.has_dig_row))
      and aliases.are_sound(result.old_panel.records, result.domain)
      and every unread in result.old_panel.reading.unread { job.left_out.has(unread.row.text) }
  }

  // It goes from the old server to the new one, and moves just the names that are ticked.
  claim if result.outcome is :ready(made) {
    result.from == :known(made.move.from)
      and result.to == :known(made.move.to)
      and every name: Name {
        made.move.moving.has(name)
          == (any place in result.places { place.name == name and place.moves })
      }
  }

  // It retires just the names that lead to the old server, are marked for this domain and aren't
  // refused. None of those moves.
  claim if result.outcome is :ready(made) {
    every name: Name {
      made.move.retired.has(name)
        == (any place in result.places { place.name == name and place.is_retired })
    }
  }

  claim every place in result.places {
    place.is_retired
      == (job.marks.has(Mark { domain: result.domain, name: place.name }) and place.refusal is none)
  }

  claim every place in result.places {
    if place.is_retired {
      not place.moves
        and place.name != result.domain
        and place.name != "www.{result.domain}"
        and result.from is :known(server)
        and server.is_among(lookup.destination(result.old_panel.records, place.name))
    }
  }

  // Each row that gave no record is handed to the exports, with every line as it was pasted.
  claim if result.outcome is :ready(made) {
    made.move.left_out.size == result.old_panel.reading.unread.size
      and every i, unread in result.old_panel.reading.unread {
        unread.row.is_pasted_as(made.move.left_out[i], job.paste.lines())
      }
  }

  // Those records are from a reading of the whole paste.
  claim if result.outcome is :ready(_) {
    result.old_panel.reading.accounts_for(job.paste)
      and result.old_panel.records == result.old_panel.reading.records()
  }

  // The name servers only change if that was asked for, and then as change.stet says, once the new
  // panel needs no mending.
  claim result.change
    == if job.changes_name_servers() {
      some(change.of(job, result.old_panel.records, result.domain))
    } else {
      none
    }

  claim if result.outcome is :ready(made) {
    if result.change is some(asked) {
      not result.domain.is_empty()
        and not asked.new_panel.needs_mending()
        and asked.request is :known(planned)
        and made.move.handover == planned
    } else {
      made.move.handover is none
    }
  }

  domain = names.parse_domain(job.domain) else ""
  old_panel = pasted.read(job.paste, domain, job.left_out)
  records = old_panel.records
  from = typed(job.old_server, records, domain)
  found: Change? = if job.changes_name_servers() { change.of(job, records, domain) } else { none }
  unmarked =
    move.places(records, domain, from.server() else Server {}, job.chosen, job.takes_mail())
  edited = records_to_edit(records, found, domain)
  var survey = Survey {
    domain,
    change: found,
    to: typed(job.new_server, records, domain),
    places: retiring.with_marks(unmarked, job.marked_names(domain), edited, domain),
    outcome: :blocked(:unsafe),
    old_panel,
    from,
  }

  survey.outcome = survey.conclude(job)
  survey
}

fn Survey.conclude(self, job: Job) -> Outcome {
  if job.paste.is_blank() { return :blocked(:no_paste) }
  if @domain.is_empty() { return :blocked(:no_domain) }
  if @old_panel.needs_mending() { return :blocked(:needs_mending) }
  if @change is some(asked) and asked.new_panel.needs_mending() { return :blocked(:needs_mending) }
  if @old_panel.records.is_empty() { return :blocked(:no_records) }
  from = @from.server() else return :blocked(:no_old_server)
  if @places.is_empty() { return :blocked(:nothing_there) }
  to = @to.server() else return :blocked(:no_new_server)
  if from.overlaps(to) { return :blocked(:same_server) }
  (moving, retired) = (move.moving_names(@places), move.retired_names(@places))
  if moving.is_empty() and retired.is_empty() { return :blocked(:nothing_chosen) }

  var wanted = Move {
    domain: @domain,
    from,
    to,
    moving,
    retired,
    takes_mail: job.takes_mail(),
    has_dig_row: @old_panel.reading.has_dig_row,
    left_out: @old_panel.unread_lines(job.paste),
  }

  if @change is some(asked) {
    if asked.new_panel.reading.has_dig_row { wanted.has_dig_row = true }
    match asked.request {
      :known(handover) => wanted.handover = handover
      :mistaken(mistake) => return :blocked(:bad_name_servers(mistake))
    }
  }

  made = plan.check(@old_panel.records, wanted, planner.propose(@old_panel.records, wanted))
    else return :blocked(:unsafe)
  :ready(made)
}
