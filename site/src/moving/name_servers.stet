// Reads the name servers that the domain is to change to.
import ../dns/names { Name }
import ../dns/records { Record }

pub type Mistake = blank | not_a_host(Text) | in_domain(Name) | only_one | unchanged

pub fn Mistake.reason(self) -> Text {
  match self {
    :blank => "Enter two or more. The new host's welcome email usually gives them."
    :not_a_host(word) => "“{word}” isn't a host name, such as ns1.host.com."
    :in_domain(name) => "{name} is inside the domain. The name servers have to be outside it."
    :only_one => "Give two or more different name servers."
    :unchanged => "These are the name servers that the old panel already has."
  }
}

// Whether these are just the hosts in the domain's own NS records.
spec fn are_current(hosts: [Name], records: [Record], domain: Name) -> Bool {
  every host: Name {
    hosts.has(host) == (any r in records { r.name == domain and r.value == :name_server(host) })
  }
}

// There are two or more, all different and outside the domain, and they aren't today's.
pub spec fn are_usable(hosts: [Name], records: [Record], domain: Name) -> Bool {
  hosts.size >= 2
    and (every i, host in hosts {
      not hosts[..i].has(host) and not names.is_within(host, domain)
    })
    and not are_current(hosts, records, domain)
}

// `records` are the old panel's.
pub fn parse(typed: Str, records: [Record], domain: Name) -> List<Name> fails Mistake {
  claim if succeeds { are_usable(result, records, domain) }

  var hosts = List<Name>()
  for word in typed.replace(",", " ").words() {
    // A website's address would lose what follows its slash, which here may be another name.
    if word.has('/') { fail Mistake.not_a_host(word) }
    host = names.parse_host(word) else fail Mistake.not_a_host(word)
    if names.is_within(host, domain) { fail Mistake.in_domain(host) }
    if not hosts.has(host) { hosts.push(host) }
  }

  if hosts.is_empty() { fail Mistake.blank }
  if hosts.size == 1 { fail Mistake.only_one }
  current = records.filter(record => record.name == domain and record.value is :name_server(_))
  is_unchanged = current.all(record => record.value is :name_server(host) and hosts.has(host))
    and hosts.all(host => current.any(record => record.value == :name_server(host)))
  if is_unchanged { fail Mistake.unchanged }
  hosts
}
