// Reads everything that was pasted. Each line ends up in a record, in an unread row or skipped for
// a reason, so that none can go missing unnoticed.
import ../dns/names { Name }
import ./cells { Trouble }
import ./context { Context }
import ./entries { Entry, Reading, Unread }
import ./gathering
import ./naming
import ./rows { Row }
import ./skipping { Skipped }

pub fn read(paste: Str, domain: Name) -> Reading {
  claim result.accounts_for(paste)
  claim every entry in result.entries { entry.is_fairly_joined() }

  // A name may be pasted below a row that points at it, so it takes a second reading to refuse
  // that.
  first = read_among([], paste, domain)
  owners = first.entries.map(entry => entry.record.name)
  is_unclear = first.entries.any(entry => entry.remedy_for_target(owners) is not none)
  if is_unclear { read_among(owners, paste, domain) } else { first }
}

// `owners` has the names that the paste is known to have records for.
fn read_among(owners: [Name], paste: Str, domain: Name) -> Reading {
  claim result.accounts_for(paste)
  claim every entry in result.entries { entry.is_fairly_joined() }

  gathered = gathering.gather(paste)
  var reading = Reading { skipped: copy gathered.skipped }
  var context = Context(domain)
  for at, row in gathered.rows {
    invariant every skipped in reading.skipped { skipping.is_fair(skipped, paste.lines()) }
    invariant every line: Int {
      reading.places_of(line)
        == gathered.rows[..at].count(r => r.holds(line))
          + gathered.skipped.count(s => s.holds(line))
    }

    context.enter(row)
    (first_line, last_line) = (row.first_line, row.last_line)
    if first_line == last_line and context.obey(row.text) {
      reading.skipped.push(Skipped { first_line, last_line, reason: :directive })
      continue
    }

    if context.is_dig_row(row.text) { reading.has_dig_row = true }
    entry = context.entry_of(row) catch trouble {
      context.follow_unread(row)
      reading.unread.push(unread_row(row, trouble, naming.remedy(row, trouble)))
      continue
    }

    context.follow(entry)
    if entry.remedy_for_target(owners) is some(remedy) {
      reading.unread.push(unread_row(row, :unclear_target, remedy))
    } else {
      add_entry(edit reading.entries, entry)
    }
  }

  reading
}

// Of a record's copies, the one that's listed is the first with the longest TTL.
fn add_entry(edit entries: List<Entry>, entry: Entry) {
  record = entry.record
  twin = entries.find_where(other => not other.is_repeat and other.record.is_twin_of(record))
  var is_repeat = false
  if twin is some(at) {
    is_repeat = entries[at].record.lifetime() >= record.lifetime()
    entries[at].is_repeat = not is_repeat
  }

  entries.push(Entry { ..entry, is_repeat })
}

// An unread row is shown on one line, and is left out by that text.
fn unread_row(row: Row, trouble: Trouble, remedy: Text? = none) -> Unread {
  Unread { row: Row { ..row, text: row.text.replace("\n", " ") }, trouble, remedy }
}
