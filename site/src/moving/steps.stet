import ../dns/names { Name }
import ../dns/records { Record }

pub type Task =
  | pin(Name)  // An alias that has to stay is given what it led to.
  | add_mail_host(Name)
  | point_mail(owner: Name, host: Name)  // An MX or SRV record is added, or given another host.
  | lower_ttls
  | prepare_site
  | prepare_mailboxes
  | wait(seconds: Int, is_assumed: Bool)
  | switch(Name)
  | try_it
  | restore_ttls

// One thing to do in the panel. Some steps, such as a wait, change no records.
pub data Step { task: Task, removed: List<Record> = [], added: List<Record> = [] }

pub spec fn Step.turns(self, before: [Record], after: [Record]) -> Bool {
  every record: Record {
    after.has(record) == (@added.has(record) or (before.has(record) and not @removed.has(record)))
  }
}

pub fn Step.applied_to(self, records: [Record]) -> List<Record> {
  claim @turns(records, result)

  records.filter(record => not @removed.has(record)) + @added
}

// The records as they are before the first step, and then after each one.
pub fn stages(records: [Record], steps: [Step]) -> List<List<Record>> {
  claim result.size == steps.size + 1 and result[0] == records
  claim every i in 0..steps.size { result[i + 1] == steps[i].applied_to(result[i]) }
  claim every i, step in steps { step.turns(result[i], result[i + 1]) }

  var found: List<List<Record>> = [records]
  for step in steps { found.push(step.applied_to(found[found.size - 1])) }
  found
}
