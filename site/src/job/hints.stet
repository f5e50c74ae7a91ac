// What the paste suggests for the fields that are still empty.
import ../dns/lookup { Destination }
import ../dns/names { Name }
import ../dns/records { Record }
import ../reading/gathering
import ../reading/guessing
import ../reading/rows { Row }

// Only a name with a final dot is sure to be a full one.
fn full_owner(row: Row) -> Name? {
  written = match row.text.words().list()[..] {
    ["$ORIGIN", origin, ..] => Text(origin)
    _ if row.header is some(header) and header.cells_of(row.text) is some(cells) => cells.name
    else => (try guessing.guesses(row.text).first()).name
  }

  if written.ends_with(".") { names.parse_domain(written) } else { none }
}

pub fn domain(paste: Str) -> Name? {
  gathering.gather(paste).rows.filter_map(full_owner).min_by(name => name.size)
}

// Where the domain and its www lead today, written as the field for a server wants it.
pub fn old_server(records: [Record], domain_name: Name) -> Text? {
  var found = List<Destination>()
  for name in [domain_name, "www.{domain_name}"] {
    end = lookup.destination(records, name)
    is_lost = end is :endless or (end is :host(host) and names.is_within(host, domain_name))
    if not is_lost and not found.has(end) { found.push(end) }
  }

  if found.is_empty() { none } else { found.map(end => end.text()).join(", ") }
}
