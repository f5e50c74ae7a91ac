// The wait rests on the TTLs, so a row gives the one that its panel meant, or else it's unread.
import ../dns/records { Record }
import ../fixtures { domain, mx }
import ./paste
import ./tables { orders }

test "a header gives a TTL its unit, however the table is laid out" {
  (heading, cell) = each(
    ("TTL", "7200"),
    ("TTL (seconds)", "7200"),
    ("TTL (min)", "120"),
    ("TTL (in minutes)", "120"),
    ("TTL (minutes)", "2 hours"),
    ("Time to live", "7200"),
    ("Time To Live (Hours)", "2"),
  )

  (order, divider) = (orders[each(0..orders.size)], each("\t", ",", ";", "  ", " | ", "\n"))
  (headings, cells) = (["Value", "Priority", heading], ["mail", "10", cell])
  header = "Type{divider}Name{divider}{order.map(at => headings[at]).join(divider)}"
  row = "MX{divider}@{divider}{order.map(at => cells[at]).join(divider)}"
  expect paste.read("{header}\n{row}", domain).records()
    == [Record { ..mx("@", 10, "mail"), ttl: 7200 }]
}

test "with no header, a TTL and a priority never change places" {
  (priority, ttl) = (u16(each(0, 10, 50)), each(60, 3600, 86_400))
  (order, divider) = (orders[each(0..orders.size)], each("\t", ",", "  ", " "))
  cells = ["mail", "{priority}", "{ttl}"]
  row = each("MX{divider}@", "@{divider}MX") + divider + order.map(at => cells[at]).join(divider)
  reading = paste.read(row, domain)
  is_usual = order[2] == 2
  if is_usual or reading.unread.is_empty() {
    expect reading.records() == [Record { ..mx("@", priority, "mail"), ttl }]
  }
}
