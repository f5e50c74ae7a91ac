import addr { Addr }
import ./names { Name }
import ./quoting

pub type Value =
  | address(Addr)
  | alias(Name)          // A CNAME, which stands in for every record at its name.
  | address_alias(Name)  // An ALIAS or ANAME, which stands in for the addresses alone.
  | mail(priority: u16, host: Name)
  | service(priority: u16, weight: u16, port: u16, host: Name)
  | text(Text)
  | name_server(Name)
  | other(kind: Text, written: Text)  // Something that a move never changes, such as a CAA.

// How many seconds a record may be cached. RFC 2181 sets the limit.
pub type Ttl = Int where 0 <= it <= 2_147_483_647

// This stands in for a TTL that wasn't pasted. It's cPanel's default, the longest in common use.
pub const assumed_ttl = 14_400

// `ttl` is none where the panel said "Auto", or didn't say.
pub data Record { name: Name, value: Value, ttl: Ttl? = none }

// The TTL that a record counts as having.
pub fn Record.lifetime(self) -> Ttl { @ttl else assumed_ttl }

// Whether two records differ in nothing but their TTLs.
pub fn Record.is_twin_of(self, other: Record) -> Bool {
  @name == other.name and @value == other.value
}

// Whether it's one of the domain's own NS and SOA records, which belong to the panel that has them.
pub fn Record.is_authority_of(self, domain: Name) -> Bool {
  @name == domain and @value is :name_server(_) | :other("SOA", _)
}

// How long an SOA record lets "there's no such record" be cached: its own TTL or its last number,
// whichever is less (RFC 2308).
pub fn Record.absence_ttl(self) -> Ttl? {
  :other("SOA", written) = @value else return none
  last = written.cut_last(' ').1?.to_int() else return @ttl
  minimum = Ttl.of(last) else return @ttl
  min(@ttl else minimum, minimum)
}

pub fn Value.kind(self) -> Text {
  match self {
    :address(:v4(_)) => "A"
    :address(_) => "AAAA"
    :alias(_) => "CNAME"
    :address_alias(_) => "ALIAS"
    :mail(..) => "MX"
    :service(..) => "SRV"
    :text(_) => "TXT"
    :name_server(_) => "NS"
    :other(kind, _) => kind
  }
}

// The value as a panel's form wants it, where text has no quotes.
pub fn Value.for_panel(self) -> Text {
  match self {
    :address(address) => "{address}"
    :alias(host) | :address_alias(host) | :name_server(host) => "{host}."
    :mail(priority, host) => "{priority} {host}."
    :service(priority, weight, port, host) => "{priority} {weight} {port} {host}."
    :text(text) | :other(_, text) => text
  }
}

pub fn Value.for_zone_file(self) -> Text {
  if self is :text(text) { quoting.quote(text) } else { @for_panel() }
}

// The name where a search for an address goes next.
pub fn Value.alias_target(self) -> Name? {
  match self {
    :alias(target) | :address_alias(target) => target
    else => none
  }
}

// The name that a value points at, whatever for.
pub fn Value.target(self) -> Name? {
  match self {
    :mail(_, host) | :service(_, _, _, host) | :name_server(host) => host
    else => @alias_target()
  }
}

// Whether it says where a name's server is, directly or through another name.
pub fn Value.locates(self) -> Bool {
  claim result == (self is :address(_) or @alias_target() is not none)

  self is :address(_) | :alias(_) | :address_alias(_)
}
