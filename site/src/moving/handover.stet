// Proposes the steps that hand the domain to other name servers, ahead of the move itself.
import ../dns/names { Name }
import ../dns/records { Record }
import ./matching
import ./steps { Step }

pub data Handover {
  name_servers: List<Name>,
  panel: List<Record>,              // The new panel's records, as they were pasted.
  kept: List<Record> = [],          // The text among those that's to stay.
  left_out: List<List<Text>> = [],  // The pasted lines of each of its rows that gave no record.
}

pub const step_count = 4

// The records after step 3, which changes the name servers, are the first that are the new panel's.
pub const first_new_stage = 3

// Two days, which is how long registries such as .com's let a domain's name servers be cached.
pub const least_wait = 172_800

// What the new panel will have that the old one doesn't.
pub fn Handover.extras(self, domain: Name) -> List<Record> {
  @panel.filter(record => record.is_authority_of(domain)) + @kept
}

// `current` has the old panel's records.
pub fn Handover.steps(self, current: [Record], domain: Name) -> List<Step> {
  authority = current.filter(record => record.is_authority_of(domain))
  ttls = authority.filter(record => record.value is :name_server(_)).map(r => r.lifetime())
  [
    Step { task: :turn_off_dnssec },
    Step { task: :match_panels(matching.edits_for(@panel, current, @kept, domain)) },
    Step { task: :change_name_servers, removed: authority, added: @extras(domain) },
    Step { task: :wait(max(ttls.max() else least_wait, least_wait), :name_servers) },
  ]
}
