// What came of one box of pasted records.
import ../dns/aliases { Fault }
import ../dns/names { Name }
import ../dns/records { Record }
import ../reading/entries { Reading, Unread }
import ../reading/paste

pub data Pasted {
  reading: Reading,
  records: List<Record>,
  unread: List<Unread>,  // Those that haven't been left out.
  faults: List<Fault>,
}

// Nothing is read until there's a domain.
pub fn read(text: Str, domain: Name, left_out: [Text]) -> Pasted {
  reading = if domain.is_empty() { Reading {} } else { paste.read(text, domain) }
  records = reading.records()
  Pasted {
    unread: reading.unread.filter(unread => not left_out.has(unread.row.text)),
    faults: aliases.faults(records, domain),
    reading,
    records,
  }
}

pub fn Pasted.needs_mending(self) -> Bool { not @unread.is_empty() or not @faults.is_empty() }

// The lines of each row that gave no record, from the text that was read.
pub fn Pasted.unread_lines(self, text: Str) -> List<List<Text>> {
  lines = text.lines()
  @reading.unread.map(unread => unread.row.lines_in(lines))
}

// Which paste some lines are in. It goes without saying while there's only one.
pub table Side | suffix: Str {
  only         | ""
  old_panel    | " of the old panel"
  new_panel    | " of the new panel"
}
