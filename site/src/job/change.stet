// What came of the entries for a change of name servers.
import ../dns/names { Name }
import ../dns/records { Record }
import ../moving/keeping { Offer }
import ../moving/name_servers { Mistake }
import ./job { Job }
import ./pasted { Pasted }

pub type Hosts = known(List<Name>) | mistaken(Mistake)

pub data Change { hosts: Hosts, new_panel: Pasted, kept: List<Record>, offers: List<Offer> }

fn hosts_of(typed: Str, current: [Record], domain: Name) -> Hosts {
  :known(name_servers.parse(typed, current, domain) catch mistake { return :mistaken(mistake) })
}

// `current` has the old panel's records. If the name servers stay, the second paste isn't read.
pub fn of(job: Job, current: [Record], domain: Name) -> Change? {
  // What's kept was ticked, and breaks no rule for keeping.
  claim if result is some(asked) {
    keeping.may_be_kept(asked.kept, asked.new_panel.records, current, domain)
      and every record in asked.kept { job.ticked_texts().any(tick => tick.is_twin_of(record)) }
  }

  if not job.changes_name_servers() { return none }
  new_panel = pasted.read(job.new_paste, domain, job.new_left_out)
  kept = keeping.choose(job.ticked_texts(), new_panel.records, current, domain)
  Change {
    hosts: hosts_of(job.name_servers, current, domain),
    offers: keeping.offers(kept, new_panel.records, current, domain),
    new_panel,
    kept,
  }
}
