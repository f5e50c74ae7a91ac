// Writes records out, for a person or for a name server.
import ../dns/names
import ../dns/records { Record }
import ../moving/plan { Plan }
import ../moving/timing

const kind_order = ["SOA", "NS", "A", "AAAA", "ALIAS", "CNAME", "MX", "TXT", "SRV"]

// The domain's own records come first, and each name's stay together.
pub fn in_order(records: [Record]) -> List<Record> {
  claim is_permutation(result, records)

  records.sorted_by(record => {
    labels = record.name.split('.').list().reversed().map(label => Text(label))
    priority = if record.value is :mail(rank, _) { rank } else { 0 }
    (labels, kind_order.find(record.value.kind()) else kind_order.size, priority)
  })
}

fn ttl_cell(record: Record) -> Text {
  if record.ttl is some(seconds) { "{seconds}" } else { "" }
}

// The columns have fixed widths, so that a line that hasn't changed looks the same in a comparison.
fn zone_line(record: Record, domain: Str) -> Text {
  (name, kind) = (names.shorten(record.name, domain), record.value.kind())
  "{name.pad_end(19)} {ttl_cell(record).pad_end(6)} IN {kind.pad_end(5)} {record.value.for_zone_file()}\n"
}

fn zone_text(records: [Record], domain: Str) -> Text {
  var text = "$ORIGIN {domain}.\n"
  if records.any(record => record.ttl is none) { text.add("$TTL {timing.assumed_ttl}\n") }
  for record in in_order(records) { text.add(zone_line(record, domain)) }
  text
}

pub fn zone_file(plan: Plan) -> Text { zone_text(plan.after(), plan.move.domain) }

// The records as they were pasted, which is what to put back if the move has to be undone.
pub fn old_zone_file(plan: Plan) -> Text { zone_text(plan.before(), plan.move.domain) }

const units = [(86_400, "day"), (3600, "hour"), (60, "minute")]

// Gives "4 hours" or "90 seconds", in the largest unit that's exact.
pub fn duration(seconds: Int) -> Text {
  (size, unit) =
    units.first_where(((size, _)) => seconds > 0 and seconds % size == 0) else (1, "second")
  (seconds / size).with_noun(unit, "{unit}s")
}
