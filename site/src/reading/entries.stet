// What comes of reading a paste, and what it means for that to have lost nothing.
import ../dns/names { Name }
import ../dns/records { Record }
import ./cells { Cells, Trouble }
import ./joining
import ./rows { Row }
import ./skipping { Skipped }
import ./strays

// What a row shows about the rows around it. A panel's is inset if it starts with a space or an
// empty cell, and then has its type and its name.
pub type Style = zone_file | inset_panel | unknown

// A record and where it came from. `is_guessed` means that no header gave its columns.
pub data Entry {
  record: Record,
  row: Row,
  cells: Cells,
  is_guessed: Bool,
  other_target: Name?,  // What a target with a dot, but no final one, may have meant instead.
  style: Style = :unknown,
  is_repeat: Bool = false,
}

// Text whose cell had line breaks in it could only be one value.
pub spec fn Entry.is_fairly_joined(self) -> Bool {
  if @record.value is :text(_) and @cells.value.has('\n') { joining.is_one_value(@cells.value) }
}

// How to write each meaning of the target, if the other one is among these names.
pub fn Entry.remedy_for_target(self, owners: [Name]) -> Text? {
  (taken, other) = (try @record.value.target(), try @other_target)
  if not owners.has(other) { return none }
  "Write “{taken}.” for the first, or “{other}.” for the second, with the final dot."
}

pub data Unread { row: Row, trouble: Trouble, remedy: Text? = none }

pub fn Unread.reason(self) -> Text {
  if @remedy is some(remedy) { "{@trouble.reason} {remedy}" } else { @trouble.reason }
}

pub data Reading {
  entries: List<Entry> = [],
  unread: List<Unread> = [],
  skipped: List<Skipped> = [],
  has_dig_row: Bool = false,  // Any row counts, even a repeat or an unread one.
}

pub fn Reading.is_empty(self) -> Bool { @entries.is_empty() and @unread.is_empty() }

// A record that's in two panels is listed once.
pub fn Reading.records(self) -> List<Record> {
  claim every record: Record {
    result.has(record) == (any entry in @entries { not entry.is_repeat and entry.record == record })
  }

  @entries.filter(entry => not entry.is_repeat).map(entry => entry.record)
}

// In how many records' rows, unread rows and skipped lines a line of the paste is.
pub spec fn Reading.places_of(self, line: Int) -> Int {
  @entries.count(entry => entry.row.holds(line))
    + @unread.count(unread => unread.row.holds(line))
    + @skipped.count(skipped => skipped.holds(line))
}

// Every pasted line is in just one place. What's skipped is what it's said to be, what's read is
// among the records, and a table that was copied a cell to a line has lost nothing to its columns.
pub spec fn Reading.accounts_for(self, paste: Str) -> Bool {
  (every line in 1..=paste.lines().size { @places_of(line) == 1 })
    and (every skipped in @skipped { skipping.is_fair(skipped, paste.lines()) })
    and every entry in @entries {
      is_listed(entry.record, @entries)
        and if entry.row.is_stacked { strays.is_all_read(entry.row.text, entry.cells) }
    }
}

// The wait is worked out from the listed TTL, so that can't be shorter than any that was pasted.
spec fn is_listed(record: Record, entries: [Entry]) -> Bool {
  any entry in entries {
    not entry.is_repeat
      and entry.record.name == record.name
      and entry.record.value == record.value
      and (entry.record.ttl else 14_400) >= (record.ttl else 14_400)
  }
}
