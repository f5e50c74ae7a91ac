import test_tabs { BrowserTab, css, open_tab }
import ./pages { open_with }

with test_tabs

// Each line as its label, its hops and where it ends.
fn lines(tab: BrowserTab) -> List<Text> {
  List.filled_by(tab.count(css(".line")), i => {
    row = ".line:nth-child({i + 1})"
    tab.texts(css("{row} .label, {row} .hop, {row} .arrival"))
      .join(" > ")
      .replace("trattorialuna.example", "luna")
  })
}

test "the three scenes show mail staying, being dragged along, and being kept" {
  set_time_limit(120s)
  tab = open_tab("/")
  expect lines(tab) == [
    "luna > New server",
    "www.luna > @ > New server",
    "menu.luna > New server",
    "book.luna > tables.seatme.example",
    "anyone@luna > MX 0 > mail > Old server",
    "mail.luna > Old server",
    "webmail.luna > Old server",
  ]

  tab.click("Without the plan")
  expect lines(tab)[4..] == [
    "anyone@luna > MX 0 > @ > New server (by mistake)",
    "mail.luna > @ > New server (by mistake)",
    "webmail.luna > Old server",
  ]

  expect tab.is_visible("Switching only the website's records would misdirect 2 mail routes.")
  tab.click("Today")
  expect tab.texts(css(".arrival")).count(end => end == "Old server") == 6
}

test "each wire runs from its line to its stop" {
  set_time_limit(120s)
  tab = open_tab("/")
  expect tab.texts(css(".stops code")) == ["198.51.100.7", "tables.seatme.example", "203.0.113.10"]

  // Seven lines make a height of 308, so the middles of the three stops are at 51, 154 and 256.
  expect tab.attribute(css(".wires path:nth-child(1)"), "d") == "M 0 22 C 55 22 45 51 100 51"
  expect tab.attribute(css(".wires path:nth-child(4)"), "d") == "M 0 154 C 55 154 45 154 100 154"
  expect tab.attribute(css(".wires path:nth-child(5)"), "d") == "M 0 198 C 55 198 45 256 100 256"
}

test "an unticked name stays behind, even if it's an alias of one that moves" {
  set_time_limit(120s)
  tab = open_tab("/")
  tab.click("Move www.trattorialuna.example")
  expect lines(tab)[..2] == ["luna > New server", "www.luna > Old server"]
  tab.click("Move trattorialuna.example")
  tab.click("Move menu.trattorialuna.example")
  expect tab.is_visible("Nothing is set to move.") and tab.is_disabled("With the plan")
  tab.click("Move www.trattorialuna.example")
  expect lines(tab)[..2] == ["luna > Old server", "www.luna > New server"]
}

test "mail that's moved on purpose isn't called a mistake" {
  set_time_limit(120s)
  tab = open_tab("/")
  tab.click("Moves there too")
  expect lines(tab)[4..] == [
    "anyone@luna > MX 0 > @ > New server",
    "mail.luna > @ > New server",
    "webmail.luna > New server",
  ]
}

test "a wildcard, a backup and a mail service are each shown" {
  set_time_limit(120s)
  tab = open_tab("/")
  tab.click("Examples")
  tab.click("Noodle Bar")
  tab.click("Without the plan")
  expect lines(tab)[3..] == [
    "anyone@noodlebar.example > MX 10 > inbox > * > New server (by mistake)",
    "anyone@noodlebar.example > MX 20 > backup.postbox.example",
    "_imaps._tcp > SRV > @ > New server (by mistake)",
  ]
}

test "mail that only a wildcard address answers for is caught, and shown" {
  set_time_limit(120s)
  tab = open_with("A @ 203.0.113.10\nA * 203.0.113.10\nMX @ 5 mx.post.example", "Routes")
  expect tab.is_visible("Caught: mail.luna.example depends on a name that's about to move.")
  expect lines(tab)[3..] == ["mail.luna.example > Old server"]
  tab.click("Without the plan")
  expect lines(tab)[3..] == ["mail.luna.example > * > New server (by mistake)"]
}
