// The words that hosting panels use for a record's type and lifetime, and the clutter around them.
import ../dns/records { Ttl }

pub type Kind =
  | a
  | aaaa
  | cname
  | alias
  | mx
  | srv
  | txt
  | ns
  | soa
  | caa
  | ptr
  | https
  | tlsa
  | sshfp
  | ds

// Reads "MX", "mx" or "MX Record".
pub fn parse_kind(written: Str) -> Kind? {
  lower = written.lower_ascii()
  match lower.trim_suffix(" record") {
    "aname" => :alias
    "spf" => :txt
    word => Kind.from_name(word)
  }
}

// The fewest words that a value can have.
pub table word_count(kind: Kind) -> Int {
  :mx or :https        => 2
  :caa or :sshfp       => 3
  :srv or :tlsa or :ds => 4
  :soa                 => 7
  else                 => 1
}

// How many numbers start a value that's passed on as it was written.
pub table leading_numbers(kind: Kind) -> Size {
  :caa or :https => 1
  :sshfp         => 2
  :tlsa or :ds   => 3
  else           => 0
}

pub fn starts_value(parts: [Text], kind: Kind) -> Bool {
  count = leading_numbers(kind)
  parts.size >= count and parts[..count].all(part => part.to_int() is not none)
}

pub table seconds_in(unit: Str) -> Int? {
  "" or "s" or "sec" or "second" or "seconds" => 1
  "m" or "min" or "mins" or "minute" or "minutes" => 60
  "h" or "hr" or "hrs" or "hour" or "hours"   => 3600
  "d" or "day" or "days"                      => 86_400
  "w" or "week" or "weeks"                    => 604_800
  else                                        => none
}

const digits = ascii_set("0123456789")

// Reads "3600", "1h", "30 min" or "1/2 Hour".
pub fn parse_ttl(written: Str) -> Ttl? {
  lower = written.lower_ascii()
  if lower == "1/2 hour" { return 1800 }
  unit = lower.trim_start_chars(digits)
  count = try lower.trim_suffix(unit).to_int()
  Ttl.of(try count.checked_mul(try seconds_in(unit.trim())))
}

// What a panel shows in a cell that has nothing in it, or whose value it chooses itself.
pub fn is_placeholder(written: Str) -> Bool {
  written.lower_ascii() is "" | "-" | "--" | "–" | "—" | "n/a" | "auto" | "automatic" | "default"
}

pub fn is_ttl(written: Str) -> Bool { is_placeholder(written) or parse_ttl(written) is not none }

// The buttons and badges that come along when a table is copied.
pub fn is_clutter(written: Str) -> Bool {
  lower = written.lower_ascii()
  lower.replace("dns only", "")
    .words()
    .list()
    .all(word => { word is "edit" | "delete" | "remove" | "copy" | "proxied" })
}

// A cell that a panel adds by itself.
pub fn is_known(written: Str) -> Bool {
  is_placeholder(written) or is_clutter(written) or is_status(written)
}

// What panels put in columns such as Status, Class or Routing policy.
fn is_status(written: Str) -> Bool {
  written.lower_ascii() is "active" | "enabled" | "disabled" | "on" | "off" | "yes" | "no"
    | "simple" | "in" | "0"
}
