import addr { Addr }
import ../dns/lookup { Destination }
import ../dns/names { Name }
import ../dns/records { Record }

// A server is known by its addresses, by a name in someone else's domain, or by both.
pub data Server { addresses: List<Addr> = [], host: Name? = none }

spec fn Server.is_named_by(self, destination: Destination) -> Bool {
  @host is some(name) and destination == :host(name)
}

// Whether a destination is this server, at least in part.
pub fn Server.is_among(self, destination: Destination) -> Bool {
  claim result
    == (@is_named_by(destination) or any address in @addresses { destination.includes(address) })

  match destination {
    :addresses(found) => found.any(address => @addresses.has(address))
    :host(name) => @host == name
    :endless => false
  }
}

// Whether a destination is this server and nothing else.
pub fn Server.is_all_of(self, destination: Destination) -> Bool {
  claim result
    == (@is_among(destination) and every address: Addr {
      if destination.includes(address) { @addresses.has(address) }
    })

  match destination {
    :addresses(found) => not found.is_empty() and found.all(address => @addresses.has(address))
    :host(name) => @host == name
    :endless => false
  }
}

pub fn Server.overlaps(self, other: Server) -> Bool {
  @is_among(:addresses(other.addresses)) or (@host is not none and @host == other.host)
}

// Addresses are preferred, since any name can have them.
pub fn Server.destination(self) -> Destination {
  if @addresses.is_empty() and @host is some(name) { :host(name) } else { :addresses(@addresses) }
}

pub fn Server.text(self) -> Text {
  var parts = @addresses.map(address => "{address}")
  if @host is some(name) { parts.push(name) }
  parts.join(", ")
}

pub type Mistake = blank | not_a_server(Text) | no_address(Name) | two_hosts

pub fn Mistake.reason(self) -> Text {
  match self {
    :blank => "Enter an IP address or a host name."
    :not_a_server(word) => "“{word}” isn't an IP address or a host name."
    :no_address(name) => "The pasted records have no address for {name}."
    :two_hosts => "Give one host name, with any IP addresses."
  }
}

// Reads a list of addresses and names. A name in the domain stands for wherever it leads today.
pub fn parse(typed: Str, records: [Record], domain: Str) -> Server fails Mistake {
  var server = Server {}
  for word in typed.replace(",", " ").words() {
    match locate(word, records, domain) {
      :addresses(found) => for address in found {
        if not server.addresses.has(address) { server.addresses.push(address) }
      }
      :host(name) if not names.is_within(name, domain) => {
        if server.host is some(other) and other != name { fail Mistake.two_hosts }
        server.host = name
      }
      else => fail Mistake.no_address(word)
    }
  }

  if server == Server {} { fail Mistake.blank }
  Server { ..server, addresses: lookup.in_order(server.addresses) }
}

fn locate(word: Str, records: [Record], domain: Str) -> Destination fails Mistake {
  if addr.parse(word) is some(address) { return :addresses([address]) }
  host = names.parse_host(word) else fail Mistake.not_a_server(word)
  if names.is_within(host, domain) { lookup.destination(records, host) } else { :host(host) }
}
