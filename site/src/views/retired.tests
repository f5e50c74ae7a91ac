// Retired names, as the page shows them.
import test_tabs { BrowserTab, css }
import ../job/jobs { leftover_rows }
import ./pages { new_records, open_with, paste_records }

with test_tabs

// Where each line ends. They're for the domain, www, oldmenu, cpanel and mail.
fn arrivals(tab: BrowserTab) -> List<Text> {
  tab.click("Routes")
  tab.texts(css(".arrival"))
}

fn step_count(tab: BrowserTab) -> Int {
  tab.click("Checklist")
  tab.count(css(".steps li"))
}

fn open_with_both_retired() -> BrowserTab {
  tab = open_with(leftover_rows, "Routes")
  expect tab.texts(css(".advice strong")) == ["Some names stay on the old server"]
  tab.click("Retire oldmenu.luna.example")
  tab.click("Retire cpanel.luna.example")
  tab
}

const both_retired: List<Text> = [
  "New server", "New server", "Retired", "Retired", "mx.post.example",
]

test "retired names show as that in the planned move, and the last step removes them" {
  set_time_limit(120s)
  tab = open_with_both_retired()
  expect tab.is_focused("Take back cpanel.luna.example")
  expect arrivals(tab) == both_retired and tab.count(css(".advice")) == 0
  expect tab.texts(css(".stops strong")) == ["New server", "Retired", "Old server", "Elsewhere"]
  expect tab.is_disabled("Move oldmenu.luna.example")
  tab.click("Without the plan")
  expect tab.texts(css(".arrival"))[1..4] == ["New server", "Old server", "Old server"]

  expect step_count(tab) == 7
  expect tab.texts(css(".steps li:last-child :is(.title, strong, code)")).join(" ")
    == "7. Remove the retired names Remove oldmenu A 203.0.113.10 TTL 3600 Remove cpanel A 203.0.113.10 TTL 3600"
  expect new_records(tab)
    == ["@ A 198.51.100.7", "@ MX 10 mx.post.example.", "www CNAME luna.example."]
  tab.click("Backup of today's")
  expect tab.downloads()[0].text().count(" IN ") == 5
}

test "what can't be retired says why, and a mark that stops counting can still be taken back" {
  set_time_limit(120s)
  tab = open_with(leftover_rows, "Routes")
  expect tab.texts(css(".line button")) == ["Retire", "Retire"]
  expect tab.texts(css(".refusals :is(dt, dd)")) == [
    "luna.example",
    "It's the domain itself, which is the website's address.",
    "www.luna.example",
    "Many visitors reach the website by this name.",
  ]

  tab.click("Retire cpanel.luna.example")
  paste_records(tab, "{leftover_rows}\n@ MX 20 cpanel")
  reason = "It's needed by mail for @luna.example."
  expect tab.texts(css(".refusals dd"))[2] == "{reason} You marked it, but that doesn't count."
  expect not arrivals(tab).has("Retired")
  tab.click("Take back cpanel.luna.example")
  expect tab.texts(css(".refusals dd"))[2] == reason and tab.count(css(".line button")) == 1
}

test "taking a mark back leaves the tick as it was, and a mark needs the old server" {
  set_time_limit(120s)
  tab = open_with(leftover_rows, "Routes")
  for is_ticked in [true, false] {
    if not is_ticked { tab.click("Move oldmenu.luna.example") }
    tab.click("Retire oldmenu.luna.example")
    tab.click("Take back oldmenu.luna.example")
    expect tab.is_checked("Move oldmenu.luna.example") == is_ticked
    expect step_count(tab) == if is_ticked { 7 } else { 6 }
    tab.click("Routes")
  }

  tab.click("Retire oldmenu.luna.example")
  paste_records(tab, leftover_rows.replace("oldmenu A 203.0.113.10", "oldmenu A 192.0.2.5"))
  expect step_count(tab) == 6 and new_records(tab).has("oldmenu A 192.0.2.5")
}

test "marks outlast a reload, but not another domain" {
  set_time_limit(120s)
  tab = open_with_both_retired()
  tab.reload()
  expect arrivals(tab) == both_retired
  tab.type("Domain", "sole.example")
  paste_records(tab, leftover_rows.replace("luna", "sole"))
  expect arrivals(tab)[2..4] == ["New server", "Old server"]
  expect tab.texts(css(".line button")) == ["Retire", "Retire"]
}

test "long names can be retired and refused on a phone" {
  set_time_limit(120s)
  long = "x".repeat(60)
  tab = open_with("{leftover_rows}\n{long} CNAME oldmenu\n{long}y CNAME @", "Routes")
  tab.resize(360, 740)
  tab.click("Retire {long}.luna.example")
  expect tab.count(css(".line.retired")) == 1 and tab.count(css(".refusals dt")) == 3
  for title in ["Routes", "Checklist"] {
    tab.click(title)
    expect not tab.overflows_horizontally(css("html"))
  }
}
