// Each type of value has to come through as it was pasted, whatever is beside it.
import ./readings { read_back }

const digest = "0123456789ABCDEF".repeat(3) + "0123456F"

// A digest may be in several words, and any of those may be all digits.
const values = [
  ("A", "192.0.2.1"),
  ("AAAA", "2001:db8::1"),
  ("AAAA", "2001:db8:1::"),
  ("CNAME", "sites.example."),
  ("ALIAS", "sites.example."),
  ("MX", "10 mx.post.example."),
  ("SRV", "0 1 993 mx.post.example."),
  ("NS", "ns.host.example."),
  ("SOA", "ns.host.example. admin.host.example. 1 2h 3 4 300"),
  ("PTR", "host.example."),
  ("CAA", `0 issue "ca.example"`),
  ("CAA", `128 issue "ca.example;  id: 1 hour (edit)"`),
  ("HTTPS", "0 sites.example."),
  ("HTTPS", `1 . alpn="h3,h2" ipv4hint=192.0.2.1`),
  ("TLSA", "3 1 1 {digest}89ABCDEF"),
  ("TLSA", "3 1 1 {digest} 89ABCDEF"),
  ("TLSA", "3 0 0 {digest} {digest}"),
  ("SSHFP", "4 2 1234 {digest} ABCD"),
  ("DS", "12345 13 2 {digest} 12345678"),
]

test "a value is read as it stands, wherever its TTL is" {
  (kind, value) = values[each(0..values.size)]
  (row, ttl) = each(
    ("_x\tIN\t{kind}\t{value}", "-"),
    ("_x\t{kind}\t{value} ; a note", "-"),
    ("_x\tIN\t{kind}\t(\t{value}\t)", "-"),
    ("_x\t600\tIN\t{kind}\t{value}", "600"),
    ("_x\t{kind}\t600\t{value}", "600"),
    ("{kind}\t_x\t{value}\tEdit", "-"),
    ("{kind}\t_x\t{value}\t600", "600"),
    ("{kind}\t_x\t{value}\t10 min\tEdit", "600"),
  )

  expect read_back([row.replace("\t", each("\t", " ", "   "))]) == ["_x {ttl} {kind} {value}"]
}

test "a zone file's name may be a type's, in either case" {
  name = each("a", "A", "mx", "MX", "SPF", "TXT", "CAA", "NS", "PTR")
  (kind, value) = values[each(0..values.size)]
  if kind == "SRV" { return }
  (front, ttl) = each(("IN", "-"), ("600 IN", "600"), ("IN 600", "600"))
  expect read_back(["{name} {front} {kind} {value}"])
    == ["{name.lower_ascii()} {ttl} {kind} {value}"]
}
