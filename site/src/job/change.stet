// What came of the entries for a change of name servers.
import ../dns/aliases
import ../dns/names { Name }
import ../dns/records { Record }
import ../moving/handover { Handover }
import ../moving/keeping { Offer }
import ../moving/name_servers { Mistake }
import ./job { Job }
import ./pasted { Pasted }

pub type Request = known(Handover) | mistaken(Mistake)

pub data Change { request: Request, new_panel: Pasted, offers: List<Offer> }

// `current` has the old panel's records.
pub fn of(job: Job, current: [Record], domain: Name) -> Change {
  // The new panel is a reading of the whole second paste and nothing else, by the same rules.
  spec reading = result.new_panel.reading
  claim domain.is_empty() or reading.accounts_for(job.new_paste)
  claim if result.request is :known(planned) { planned.panel == reading.records() }
  claim if not result.new_panel.needs_mending() {
    aliases.are_sound(reading.records(), domain)
      and every unread in reading.unread { job.new_left_out.has(unread.row.text) }
  }

  claim if result.request is :known(planned) {
    planned.left_out.size == reading.unread.size and every i, unread in reading.unread {
      unread.row.is_pasted_as(planned.left_out[i], job.new_paste.lines())
    }
  }

  // The name servers will do, and what's kept was ticked and breaks no rule for keeping.
  claim if result.request is :known(planned) {
    name_servers.are_usable(planned.name_servers, current, domain)
  }

  claim if result.request is :known(planned) {
    keeping.may_be_kept(planned.kept, planned.panel, current, domain)
      and every record in planned.kept { job.ticked_texts().any(tick => tick.is_twin_of(record)) }
  }

  new_panel = pasted.read(job.new_paste, domain, job.new_left_out)
  kept = keeping.choose(job.ticked_texts(), new_panel.records, current, domain)
  offers = keeping.offers(kept, new_panel.records, current, domain)
  hosts = name_servers.parse(job.name_servers, current, domain) catch mistake {
    return Change { request: :mistaken(mistake), new_panel, offers }
  }

  left_out = new_panel.unread_lines(job.new_paste)
  handover = Handover { name_servers: hosts, panel: new_panel.records, kept, left_out }
  Change { request: :known(handover), new_panel, offers }
}
