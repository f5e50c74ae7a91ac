// Short ways to write the records of luna.example.
import addr { Addr }
import ./dns/lookup { Destination }
import ./dns/names { Name, Origin }
import ./dns/records { Record, Ttl }
import ./moving/handover { Handover }
import ./moving/move { Move }
import ./moving/plan { Plan }
import ./moving/planner
import ./moving/servers { Server }

pub const domain = "luna.example"
pub const old_ip = "203.0.113.10"
pub const new_ip = "198.51.100.7"

pub const zone_start = "$ORIGIN luna.example.\n$TTL 3600"

pub fn full(short: Str) -> Name {
  Origin { name: domain, is_strict: true }.complete_target(short) else panic("that's a name")
}

pub fn ip(written: Str) -> Addr { addr.parse(written) else panic("that's an address") }

pub fn at(written: Str) -> Destination { :addresses(written.words().list().map(word => ip(word))) }

pub fn a(name: Str, address: Str) -> Record {
  Record { name: full(name), value: :address(ip(address)) }
}

pub fn cname(name: Str, target: Str) -> Record {
  Record { name: full(name), value: :alias(full(target)) }
}

pub fn aname(name: Str, target: Str) -> Record {
  Record { name: full(name), value: :address_alias(full(target)) }
}

pub fn mx(name: Str, priority: u16, host: Str) -> Record {
  Record { name: full(name), value: :mail(priority, full(host)) }
}

pub fn ns(name: Str, host: Str) -> Record {
  Record { name: full(name), value: :name_server(full(host)) }
}

pub fn other(name: Str, kind: Str, written: Str) -> Record {
  Record { name: full(name), value: :other(kind, written) }
}

// `absence_ttl` is how long it lets "there's no such record" be cached.
pub fn soa(host: Str, absence_ttl: Int) -> Record {
  other("@", "SOA", "{host} admin.host.example. 1 7200 900 604800 {absence_ttl}")
}

pub fn txt(name: Str, text: Str) -> Record { Record { name: full(name), value: :text(text) } }

// The 392 characters of a 2048-bit key. Only its start, which gives that length, is real.
pub fn dkim_key() -> Text { "MIIBIjAN" + "Bgkq+hkiG9/0".repeat(32) }

pub fn srv(name: Str, port: u16, host: Str) -> Record {
  Record { name: full(name), value: :service(0, 1, port, full(host)) }
}

pub fn lasting(record: Record, ttl: Ttl?) -> Record { Record { ..record, ttl } }

// A move of these names from the old address to the new one.
pub fn move_of(moving: [Str], takes_mail: Bool = false) -> Move {
  (from, to) = (Server { addresses: [ip(old_ip)] }, Server { addresses: [ip(new_ip)] })
  Move { domain, from, to, moving: moving.map(name => full(name)), takes_mail }
}

// A move of the domain's own name, after a change to name servers whose panel has these records.
pub fn changing(panel: [Record], kept: [Record] = [], left_out: [List<Text>] = []) -> Move {
  name_servers: List<Name> = ["a.new.example", "b.new.example"]
  Move { ..move_of(["@"]), handover: Handover { name_servers, panel, kept, left_out } }
}

pub fn retiring_from(wanted: Move, retired: [Str]) -> Move {
  Move { ..wanted, retired: retired.map(name => full(name)) }
}

pub fn plan_of(zone: [Record], wanted: Move) -> Plan {
  plan.check(zone, wanted, planner.propose(zone, wanted)) else panic("the plan was refused")
}
