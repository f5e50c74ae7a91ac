// How a record is written, from RFC 1035. Nothing here runs: the exports are proved to say this.
import ../dns/names { Name }
import ../dns/quoting
import ../dns/records { Record, Value }

// The full name that a panel or a name server makes of a short one.
pub spec fn completed(short: [u8], domain: Name) -> [u8] {
  if short == "@" { return domain }
  if short.ends_with(".") { short[..short.size - 1] } else { short + "." + domain.bytes }
}

pub spec fn kind(value: Value) -> [u8] {
  match value {
    :address(address) => if address is :v6(..) { "AAAA" } else { "A" }
    :alias(_) => "CNAME"
    :address_alias(_) => "ALIAS"
    :mail(..) => "MX"
    :service(..) => "SRV"
    :text(_) => "TXT"
    :name_server(_) => "NS"
    :other(written, _) => written
  }
}

// A host has a final dot, so that nothing is added to it. Text is exactly as it is.
pub spec fn content(value: Value) -> [u8] {
  match value {
    :address(address) => "{address}"
    :alias(host) | :address_alias(host) | :name_server(host) => host.bytes + "."
    :mail(priority, host) => signed_decimal(priority) + " " + host.bytes + "."
    :service(priority, weight, port, host) => signed_decimal(priority)
      + " "
      + signed_decimal(weight)
      + " "
      + signed_decimal(port)
      + " "
      + host.bytes
      + "."
    :text(text) => text
    :other(_, written) => written
  }
}

// In a zone file, text is in quoted pieces that read back as the same bytes.
pub spec fn is_zone_content(written: [u8], value: Value) -> Bool {
  if value is :text(text) { quoting.spells(written, text) } else { written == content(value) }
}

pub spec fn ttl(record: Record, missing: [u8]) -> [u8] {
  if record.ttl is some(seconds) { signed_decimal(seconds) } else { missing }
}

// A record's name without its domain, which has to complete to the same name.
pub spec fn short(name: Name, domain: Name) -> [u8] {
  claim if names.has_short_form(name, domain) {
    result.size > 0 and completed(result, domain) == name
  }

  if name == domain { "@" } else { name.bytes[..max(name.size - domain.size - 1, 0)] }
}

// Every line of each row, behind a mark. A lone CR may end a line too.
pub spec fn quoted_lines(rows: [List<Text>], mark: [u8]) -> [u8] {
  rows
    .flat_map(lines => lines)
    .flat_map(line => mark + line.bytes.replace("\r", "\n" + mark) + "\n")
}

pub spec fn quotation(rows: [List<Text>], mark: [u8]) -> [u8] {
  if rows.size == 0 { return [] }
  mark
    + "These pasted rows were left out, and the plan doesn't protect them:\n"
    + quoted_lines(rows, mark)
}
