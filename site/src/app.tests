import test_tabs { BrowserTab, css, open_tab, wait }

with test_tabs

fn headline(tab: BrowserTab) -> Text { tab.texts(css(".banner h2")).join("") }

test "a new move asks for each thing in turn" {
  set_time_limit(120s)
  tab = open_tab("/")
  tab.click("Start a new move")
  expect headline(tab) == "Paste the domain's records to begin."
  tab.type("Pasted records", "A @ 203.0.113.10\nMX @ 0 @")
  expect headline(tab) == "Which domain are these records for?"
  tab.type("Domain", "https://Luna.example/")
  expect headline(tab) == "Which server is the website on now?"
  tab.type("Old server", "203.0.113.10")
  tab.type("New server", "198.51.100")
  expect tab.is_visible("“198.51.100” isn't an IP address or a host name.")
  expect headline(tab) == "Which server is the website moving to?"
  tab.type("New server", "198.51.100.7")
  expect headline(tab) == "Caught: mail for @luna.example depends on a name that's about to move."
  tab.type("Pasted records", "A @ 203.0.113.10\nMX @ 0 mx.post.example")
  expect headline(tab) == "Mail doesn't depend on anything that's moving."
}

test "mail only moves when that's chosen, and only for that domain" {
  set_time_limit(120s)
  tab = open_tab("/")
  expect tab.is_checked("Stays where it is")
  tab.click("Moves there too")
  expect headline(tab) == "Mail moves to the new server too, as you asked."
  tab.type("Pasted records", "A @ 203.0.113.10\nMX @ 0 mx.post.example\nCNAME mail @")
  expect headline(tab) == "Mail isn't delivered to the old server, so it stays where it is."
  tab.type("Domain", "other.example")
  expect tab.is_checked("Stays where it is")
}

test "unread rows, conflicts and loops are listed with their lines" {
  set_time_limit(120s)
  tab = open_tab("/")
  tab.click("Examples")
  tab.click("Crumb Bakery")
  expect tab.texts(css(".mending strong")) == ["Line 1", "Lines 7, 8", "Lines 9, 10"]
  expect tab.texts(css(".mending p")) == [
    "This doesn't look like a record.",
    "www.crumb.example is an alias (CNAME), so it can't also have that TXT record. Keep one of them.",
    "These aliases go round in a loop: order.crumb.example → shop.crumb.example → order.crumb.example.",
  ]

  tab.click("Leave it out: line 1")
  expect tab.texts(css(".mending strong")) == ["Lines 7, 8", "Lines 9, 10"]
}

test "a move outlasts a reload, and shows in a second tab" {
  set_time_limit(120s)
  tab = open_tab("/")
  other = open_tab("/")
  tab.type("New server", "198.51.100.99")
  tab.reload()
  expect tab.value("New server") == "198.51.100.99"
  expect other.value("New server") == "198.51.100.99"
  other.type("Old server", "192.0.2.1")
  wait(1s)
  expect (tab.value("Old server"), tab.value("New server")) == ("192.0.2.1", "198.51.100.99")
}

test "clearing a move can be undone" {
  set_time_limit(120s)
  tab = open_tab("/")
  tab.type("Pasted records", "A @ 203.0.113.10")
  tab.click("Start a new move")
  expect tab.value("Pasted records") == ""
  tab.click("Undo")
  expect tab.value("Pasted records") == "A @ 203.0.113.10"
}

test "every tab fits a phone" {
  set_time_limit(120s)
  tab = open_tab("/")
  tab.resize(360, 740)
  for title in ["Routes", "As read", "Checklist", "New records"] {
    tab.click(title)
    expect not tab.overflows_horizontally(css("html"))
  }
}

test "every tab of the example that changes its name servers fits a phone" {
  set_time_limit(120s)
  tab = open_tab("/")
  tab.resize(360, 740)
  tab.click("Examples")
  tab.click("Taqueria Sol")
  expect headline(tab) == "The new panel would send mail to 198.51.100.7."
  expect tab.is_checked("Keep @ newhost-verify=7c1e90")

  long = "x".repeat(400)
  rows = "TXT\t{long[..60]}._domainkey\t{long}\t60\n{long}"
  tab.type("The new panel's records", "")
  tab.paste("The new panel's records", Example.taqueria.job().new_paste + rows)
  expect not tab.overflows_horizontally(css("html"))
  tab.click("Leave it out: line 10 of the new panel")
  for title in ["Routes", "As read", "Checklist", "New records"] {
    tab.click(title)
    expect not tab.overflows_horizontally(css("html"))
  }
}

test "random use doesn't break the page once the name servers change" {
  set_time_limit(120s)
  tab = open_tab("/")
  tab.click("Examples")
  tab.click("Taqueria Sol")
  tab.run_random_steps(60)
}

test "random use doesn't break the page" {
  set_time_limit(120s)
  open_tab("/").run_random_steps(60)
}

test "Undo doesn't erase what was entered after a move was cleared" {
  set_time_limit(120s)
  tab = open_tab("/")
  tab.type("Pasted records", "A @ 203.0.113.10")
  tab.click("Start a new move")
  tab.type("Pasted records", "A @ 192.0.2.44")
  tab.click("Undo")
  expect tab.value("Pasted records") == "A @ 203.0.113.10"
  tab.click("Undo")
  expect tab.value("Pasted records") == "A @ 192.0.2.44"
}

test "a move that has its servers but no records yet can be brought back" {
  set_time_limit(120s)
  tab = open_tab("/")
  tab.click("Start a new move")
  tab.type("New server", "198.51.100.99")
  tab.click("Examples")
  tab.click("Noodle Bar")
  tab.click("Undo")
  expect tab.value("New server") == "198.51.100.99"
}

fn entered(tab: BrowserTab) -> (List<Text>, Bool, Bool) {
  (
    ["Domain", "Pasted records", "Old server", "New server"].map(field => tab.value(field)),
    tab.is_checked("Moves there too"),
    tab.is_checked("Move menu.trattorialuna.example"),
  )
}

test "whatever was entered, and whatever replaces it, Undo brings it back" {
  set_time_limit(240s)
  tab = open_tab("/")
  replacement = each("Start a new move", "Noodle Bar", "Undo")
  if replacement == "Undo" {
    tab.type("Pasted records", "A @ 203.0.113.10")
    tab.click("Examples")
    tab.click("Trattoria Luna")
  }

  match each(0..4) {
    0 => tab.type("New server", "198.51.100.99")
    1 => tab.click("Moves there too")
    2 => tab.click("Move menu.trattorialuna.example")
    else => open_tab("/").type("New server", "198.51.100.98")
  }

  wait(1s)
  before = entered(tab)
  if replacement == "Noodle Bar" { tab.click("Examples") }
  tab.click(replacement)
  tab.click("Undo")
  expect entered(tab) == before
}
