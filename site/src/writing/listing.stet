// Writes records out, for a person or for a name server.
import ../dns/names { Name }
import ../dns/records { Record, assumed_ttl }
import ../moving/move { Move }
import ../moving/plan { Plan }
import ./forms
import ./panel { Fields }

const kind_order = ["SOA", "NS", "A", "AAAA", "ALIAS", "CNAME", "MX", "TXT", "SRV"]

// The domain's own records come first, and each name's stay together.
pub fn in_order(records: [Record]) -> List<Record> {
  claim is_permutation(result, records)

  records.sorted_by(record => {
    labels = record.name.split('.').list().reversed().map(label => Text(label))
    priority = if record.value is :mail(rank, _) { rank } else { 0 }
    (labels, kind_order.find(record.value.kind()) else kind_order.size, priority)
  })
}

// After a change of name servers, the domain's own NS and SOA records are the new host's business.
fn shown(records: [Record], move: Move) -> List<Record> {
  claim result == records.filter(r => move.handover is none or not r.is_authority_of(move.domain))
  claim if move.handover is none { result == records }

  if move.handover is none { return records }
  records.filter(record => not record.is_authority_of(move.domain))
}

// A record after the move, and whether the paste lacked it.
pub data Listed { fields: Fields, is_new: Bool }

pub fn list(plan: Plan) -> List<Listed> {
  // The list has each record that the checklist ends with, once, and no other.
  spec last = shown(plan.stages[plan.steps.size], plan.move)
  spec sorted = in_order(last)
  claim result.size == sorted.size and is_permutation(sorted, last)
  claim every i, listed in result {
    listed.fields.stand_for(sorted[i], plan.move.domain)
      and listed.is_new != plan.stages[0].has(sorted[i])
  }

  in_order(shown(plan.after(), plan.move)).map(record => {
    Listed { fields: panel.of(record, plan.move.domain), is_new: not plan.before().has(record) }
  })
}

spec fn is_line_for(line: [u8], record: Record, domain: Name) -> Bool {
  front = forms.short(record.name, domain).pad_end(19, ' ')
    + " "
    + forms.ttl(record, "").pad_end(6, ' ')
    + " IN "
    + forms.kind(record.value).pad_end(5, ' ')
    + " "
  any content: Text {
    line == front + content.bytes + "\n" and forms.is_zone_content(content, record.value)
  }
}

spec fn heading(records: [Record], domain: Name) -> [u8] {
  "$ORIGIN "
    + domain.bytes
    + ".\n"
    + if records.any(record => record.ttl is none) { "$TTL 14400\n" } else { "" }
}

// After its heading, the file has the rows that were left out as comments, a line for each record,
// and nothing else.
spec fn is_zone_file(text: [u8], records: [Record], move: Move) -> Bool {
  any sorted: List<Record>, lines: List<Text> {
    is_permutation(sorted, records)
      and lines.size == sorted.size
      and (every i, line in lines { is_line_for(line, sorted[i], move.domain) })
      and text
        == heading(records, move.domain)
          + forms.quotation(move.left_out, "; ")
          + lines.flat_map(line => line.bytes)
  }
}

// The columns have fixed widths, so that a line that hasn't changed looks the same in a comparison.
fn zone_line(record: Record, domain: Name) -> Text {
  claim if names.has_short_form(record.name, domain) { is_line_for(result, record, domain) }

  fields = panel.of(record, domain)
  ttl = if record.ttl is none { "" } else { fields.ttl }
  content = record.value.for_zone_file()
  prove forms.is_zone_content(content, record.value)
  "{fields.name.pad_end(19)} {ttl.pad_end(6)} IN {fields.kind.pad_end(5)} {content}\n"
}

pub fn joined(take text: Text, parts: [Text]) -> Text {
  claim result == old text.bytes + parts.flat_map(part => part.bytes)

  for part in parts { text.add(part) }

  text
}

pub const left_out_warning = "These pasted rows were left out, and the plan doesn't protect them:"

// Every line goes behind the mark, so that none can be taken for a record or a step.
pub fn quoted_lines(rows: [List<Text>], mark: Str) -> Text {
  claim result == forms.quoted_lines(rows, mark)

  joined("", rows.flat_map(row => row).map(line => "{mark}{line.replace("\r", "\n{mark}")}\n"))
}

pub fn quotation(rows: [List<Text>], mark: Str) -> Text {
  claim result == forms.quotation(rows, mark)

  if rows.is_empty() { return "" }
  "{mark}{left_out_warning}\n" + quoted_lines(rows, mark)
}

fn zone_text(records: [Record], move: Move) -> Text {
  proved require every record in records { names.has_short_form(record.name, move.domain) }
  claim is_zone_file(result, records, move)

  domain = move.domain
  var text = "$ORIGIN {domain}.\n"
  if records.any(record => record.ttl is none) { text.add("$TTL {assumed_ttl}\n") }
  sorted = in_order(records)
  lines = sorted.map(record => zone_line(record, domain))
  prove text == heading(records, domain)
  joined(text + quotation(move.left_out, "; "), lines)
}

pub fn zone_file(plan: Plan) -> Text {
  claim is_zone_file(result, shown(plan.stages[plan.steps.size], plan.move), plan.move)

  zone_text(shown(plan.after(), plan.move), plan.move)
}

// The records as they were pasted, which is what to put back if the move has to be undone.
pub fn old_zone_file(plan: Plan) -> Text {
  claim is_zone_file(result, plan.stages[0], plan.move)

  zone_text(plan.before(), plan.move)
}

// The old records to compare the new zone file with, so that none that it leaves out seems removed.
pub fn compared_zone_file(plan: Plan) -> Text {
  claim is_zone_file(result, shown(plan.stages[0], plan.move), plan.move)

  zone_text(shown(plan.before(), plan.move), plan.move)
}

pub spec fn is_duration(text: [u8], seconds: Int) -> Bool {
  is_count_of(text, seconds, 86_400, "day")
    or is_count_of(text, seconds, 3600, "hour")
    or is_count_of(text, seconds, 60, "minute")
    or is_count_of(text, seconds, 1, "second")
}

spec fn is_count_of(text: [u8], seconds: Int, size: Int, unit: [u8]) -> Bool {
  size > 0
    and seconds % size == 0
    and text
      == decimal_with_commas(seconds / size) + " " + unit + if seconds == size { "" } else { "s" }
}

const units = [(86_400, "day"), (3600, "hour"), (60, "minute")]

// Gives "4 hours" or "90 seconds", in the largest unit that's exact.
pub fn duration(seconds: Int) -> Text {
  claim is_duration(result, seconds)

  (size, unit) =
    units.first_where(((size, _)) => seconds > 0 and seconds % size == 0) else (1, "second")
  (seconds / size).with_noun(unit, "{unit}s")
}
