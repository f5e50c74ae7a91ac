// The edits that a person makes in a panel.
import ../dns/records { Record }

// A record whose value stays the same only has its TTL changed.
pub type Edit = remove(Record) | add(Record) | retime(Record)

pub fn Edit.record(self) -> Record {
  match self {
    :remove(record) | :add(record) | :retime(record) => record
  }
}

pub fn Edit.verb(self) -> Str {
  match self {
    :remove(_) => "Remove"
    :add(_) => "Add"
    :retime(_) => "Set TTL"
  }
}

// Whether a panel has a record once these edits have been made.
pub spec fn is_left(record: Record, before: [Record], changes: [Edit]) -> Bool {
  was_there = any other in before { other.name == record.name and other.value == record.value }
  is_replaced = any change in changes {
    change is :retime(other) and other.name == record.name and other.value == record.value
  }

  changes.has(:add(record))
    or (changes.has(:retime(record)) and was_there)
    or (before.has(record) and not changes.has(:remove(record)) and not is_replaced)
}

// A panel's records once these edits have been made.
pub fn made(changes: [Edit], before: [Record]) -> List<Record> {
  claim every record: Record { result.has(record) == is_left(record, before, changes) }

  var after = before.filter(record => {
    not changes.has(:remove(record))
      and not changes.any(change => change is :retime(other) and other.is_twin_of(record))
  })

  for change in changes {
    match change {
      :add(record) => after.push(record)
      :retime(record) if before.any(other => other.is_twin_of(record)) => after.push(record)
      else => {}
    }
  }

  after
}
