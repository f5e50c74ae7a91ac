// Says what each stage did to a pasted row, so that the person can check its work.
import ../dns/lookup
import ../dns/records { Record }
import ../reading/entries { Entry }
import ../reading/quotes

fn is_written_in_full(name: Str, written: Str) -> Bool {
  written.lower_ascii().words().list().any(word => word.trim_suffix(".") == name)
}

fn text_remark(entry: Entry, text: Str) -> Text? {
  pieces = quotes.split(entry.cells.value, ' ').count(part => part.starts_with("\""))
  is_split = entry.row.last_line > entry.row.first_line
    or (entry.cells.value.starts_with("\"") and pieces > 1)
  if is_split {
    "Rejoined: {text.char_count().with_noun("character", "characters")}"
  } else {
    none
  }
}

pub fn about(entry: Entry, records: [Record]) -> List<Text> {
  if entry.is_repeat { return ["A repeat, so it's listed once"] }
  record = entry.record
  var found = List<Text>()
  if entry.is_guessed { found.push("Columns guessed") }
  if not is_written_in_full(record.name, entry.cells.name) { found.push("Name completed") }
  if record.value.target() is some(target) and not is_written_in_full(target, entry.cells.value) {
    found.push("Target completed")
  }

  if record.value is :text(text) and text_remark(entry, text) is some(remark) { found.push(remark) }
  if record.value.alias_target() is some(target) and names_more(target, records) {
    found.push("Leads to {lookup.destination(records, target).text()}")
  }

  found
}

// Whether following a name tells anything that the name itself doesn't.
fn names_more(name: Str, records: [Record]) -> Bool {
  lookup.destination(records, name) != :host(name)
}
