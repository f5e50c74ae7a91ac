const panel = Origin { name: "luna.example" }
const zone_file = Origin { name: "luna.example", is_strict: true }

test "a panel's owners are completed once, however they're written" {
  expect panel.complete_owner(each("@", "", "luna.example", "Luna.Example.")) == "luna.example"
  expect panel.complete_owner(each("www", "WWW.luna.example", "www.luna.example."))
    == "www.luna.example"
  expect panel.complete_owner("k1._domainkey") == "k1._domainkey.luna.example"
  expect panel.complete_owner("*") == "*.luna.example"
  expect panel.complete_owner("bellaluna.example") == "bellaluna.example.luna.example"
}

test "a panel's target is full if it has a dot" {
  expect panel.complete_target("mail") == "mail.luna.example"
  expect panel.complete_target("mx.post.example") == "mx.post.example"
  expect panel.complete_target("@") == "luna.example"
  expect panel.complete_target(".") == ""
}

test "in a zone file, only a final dot makes a name full" {
  expect zone_file.complete_target("mx.eu") == "mx.eu.luna.example"
  expect zone_file.complete_target("mx.eu.") == "mx.eu"
  expect zone_file.complete_owner("luna.example") == "luna.example.luna.example"
}

test "what isn't a name is refused" {
  expect panel.complete_target(each("a b", "a..b", "192.0.2.1", "café", "a.*.b")) is none
  expect panel.complete_owner("a".repeat(63)) is not none
  expect panel.complete_owner("a".repeat(64)) is none
  expect panel.complete_owner("a.".repeat(125) + "a") is none
}

test "a host may be typed as its website's address" {
  expect parse_host(each(" Luna.example. ", "https://luna.example/menu")) == "luna.example"
  expect parse_host(each("", "luna", "*.luna.example", "192.0.2.300")) is none
}

expect parse_domain(each("www.luna.example", "luna.example")) == "luna.example"
expect parse_domain("www.example") == "www.example"

expect is_within("www.luna.example", "luna.example")
expect not is_within("bellaluna.example", "luna.example")
expect shorten("luna.example", "luna.example") == "@"
expect shorten("a.b.luna.example", "luna.example") == "a.b"
expect shorten("bellaluna.example", "luna.example") == "bellaluna.example"
