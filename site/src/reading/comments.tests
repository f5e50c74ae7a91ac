// A zone file's comment ends with its line, whatever is in it.
import ../fixtures { old_ip }
import ./readings { in_zone, read_back }

const promo = "@ MX 10 mx.post.example.\npromo A 203.0.113.10 ; 12\" pizza offer"
const promo_records: List<Text> = ["@ 3600 MX 10 mx.post.example.", "promo 3600 A {old_ip}"]

test "a quote mark in a comment doesn't swallow an $ORIGIN" {
  expect in_zone([promo, "", "$ORIGIN events.luna.example.", "@ MX 5 mx.tickets.example."])
    == promo_records + ["events 3600 MX 5 mx.tickets.example."]
}

test "nor a mistyped row" {
  expect in_zone([promo, "shop MX10 luna.example."]) == promo_records + ["unread 6"]
}

test "nor a $TTL" {
  expect read_back([
    "$ORIGIN luna.example.",
    "$TTL 300",
    "@ A {old_ip} ; 12\" pizza site",
    "$TTL 86400",
    "@ MX 0 @",
  ]) == ["@ 300 A {old_ip}", "@ 86400 MX 0 luna.example."]
}
