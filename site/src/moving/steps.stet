import ../dns/lookup
import ../dns/names { Name }
import ../dns/records { Record }
import ./edits { Edit }

// Where a wait's length comes from: a pasted TTL, a guess at a missing one, the rule for dig, or
// the one for a change of name servers.
pub type Basis = pasted | assumed | dig | name_servers

pub type Task =
  | turn_off_dnssec
  | match_panels(List<Edit>)  // These edits are to the new panel, which isn't live yet.
  | change_name_servers
  | pin(Name)  // An alias that has to stay is given what it led to.
  | add_mail_host(Name)
  | point_mail(owner: Name, host: Name)  // An MX or SRV record is added, or given another host.
  | lower_ttls
  | prepare_site
  | prepare_mailboxes
  | wait(seconds: Int, basis: Basis)
  | switch(Name)
  | try_it
  | restore_ttls
  | remove_retired

// One thing to do, and how it changes the live records. Some steps, such as a wait, change none.
pub data Step { task: Task, removed: List<Record> = [], added: List<Record> = [] }

pub spec fn Step.turns(self, before: [Record], after: [Record]) -> Bool {
  every record: Record {
    after.has(record) == (@added.has(record) or (before.has(record) and not @removed.has(record)))
  }
}

pub fn Step.applied_to(self, records: [Record]) -> List<Record> {
  claim @turns(records, result)

  records.filter(record => not @removed.has(record)) + @added
}

// Whether a name is already given this MX record, as by a wildcard.
fn is_borrowed(record: Record, records: [Record]) -> Bool {
  lookup.mail_records(records, record.name).any(mx => mx.value == record.value)
}

// Whether a step changes what its title says and nothing else, and only removes what's there.
pub fn Step.is_as_titled(self, before: [Record], moving: [Name]) -> Bool {
  claim if result {
    every record in @removed { before.has(record) }
  }

  claim if result and @task is :lower_ttls | :restore_ttls { @only_sets_ttls(before) }

  // Only a switch can change the address or the alias of a name that's moving.
  claim if result and @task is not :switch(_) | :lower_ttls | :restore_ttls {
    every record: Record {
      if @removed.has(record) or @added.has(record) {
        not (moving.has(record.name) and record.value.locates())
      }
    }
  }

  changed = @removed + @added
  @removed.all(record => before.has(record)) and match @task {
    :pin(name) => not moving.has(name) and changed.all(r => r.name == name)
    :switch(name) => moving.has(name) and changed.all(r => r.name == name)
    :add_mail_host(name) => @removed.is_empty() and @added.all(r => {
      (r.name == name or r.name == "*.{name}")
        and not moving.has(r.name)
        and (r.value.locates() or is_borrowed(r, before))
    })
    :point_mail(owner, host) => changed.all(
      r => r.name == owner and r.value is :mail(..) | :service(..)
    ) and @added.all(r => r.value.target() == host)
    :lower_ttls | :restore_ttls => before.all(
      r => @removed.has(r) == @added.any(new => new.is_twin_of(r))
    ) and @added.all(new => before.any(r => new.is_twin_of(r)))
    :change_name_servers => changed.all(r => r.value is :text(_) | :name_server(_) | :other(..))
    :remove_retired => @added.is_empty() and @removed.all(r => not moving.has(r.name))
    else => changed.is_empty()
  }
}

// What's added is already there but for its TTL, and those are just the records that are removed.
pub spec fn Step.only_sets_ttls(self, before: [Record]) -> Bool {
  (every new in @added {
    any record in before { new.name == record.name and new.value == record.value }
  })
    and every record in before {
      @removed.has(record)
        == any new in @added { new.name == record.name and new.value == record.value }
    }
}

pub fn added_hosts(steps: [Step]) -> List<Name> {
  claim every name: Name {
    result.has(name) == (any step in steps { step.task == :add_mail_host(name) })
  }

  var found = List<Name>()
  for step in steps {
    if step.task is :add_mail_host(name) { found.push(name) }
  }

  found
}

// The records as they are before the first step, and then after each one.
pub fn stages(records: [Record], steps: [Step]) -> List<List<Record>> {
  claim result.size == steps.size + 1 and result[0] == records
  claim every i in 0..steps.size { result[i + 1] == steps[i].applied_to(result[i]) }
  claim every i, step in steps { step.turns(result[i], result[i + 1]) }

  var found: List<List<Record>> = [records]
  for step in steps { found.push(step.applied_to(found[found.size - 1])) }
  found
}
