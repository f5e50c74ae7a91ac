import test_tabs { css }
import ../fixtures { dkim_key }
import ./pages { open_with, paste_records }

with test_tabs

const shared_host = "www 600 CNAME @\n@ 600 A 203.0.113.10\n@ 900 MX 0 @\n"

test "the list has every record, and marks the new ones" {
  set_time_limit(120s)
  tab = open_with(shared_host, "New records")
  expect tab.texts(css(".records td :is(code, .badge)")).chunks(5).map(row => row.join(" | ")) == [
    "@ | A | 198.51.100.7 | 600 | New",
    "@ | MX | 0 mail.luna.example. | 900 | New",
    "mail | A | 203.0.113.10 | 900 | New",
    "www | CNAME | luna.example. | 600 | Kept",
  ]
}

test "the new zone file and the backup download" {
  set_time_limit(120s)
  tab = open_with(shared_host, "New records")
  tab.click("New zone file")
  tab.click("Backup of today's")
  [new, backup] = tab.downloads()[..] else panic("two files were downloaded")
  expect (new.name, backup.name) == ("luna.example.zone", "luna.example-before.zone")
  expect new.text().words().list().join(" ")
    == "$ORIGIN luna.example. @ 600 IN A 198.51.100.7 @ 900 IN MX 0 mail.luna.example. mail 900 IN A 203.0.113.10 www 600 IN CNAME luna.example."
  expect backup.text().words().list().join(" ")
    == "$ORIGIN luna.example. @ 600 IN A 203.0.113.10 @ 900 IN MX 0 luna.example. www 600 IN CNAME luna.example."
}

test "the zone file and the changes can be read on the page" {
  set_time_limit(120s)
  tab = open_with(shared_host, "New records")
  tab.click("Zone file")
  expect tab.has_text(css(".panel"), "198.51.100.7")
    and not tab.has_text(css(".panel"), "0 luna.example.")
  tab.click("Changes")
  expect tab.has_text(css(".panel"), "198.51.100.7")
    and tab.has_text(css(".panel"), "0 luna.example.")
}

test "a long value is copied whole, and downloaded in pieces" {
  set_time_limit(120s)
  value = "v=DKIM1;  n=é; p={dkim_key()}"
  tab = open_with("{shared_host}k TXT \"{value[..100]}\"\n  \"{value[100..]}\"", "New records")
  tab.click("Copy the TXT value of k")
  expect tab.copied() == value
  tab.click("New zone file")
  expect tab.downloads()[0]
    .text()
    .contains("\"v=DKIM1;  n=\\195\\169{value[14..255]}\" \"{value[255..]}\"\n")
}

test "a loop or a conflict takes every export away" {
  set_time_limit(120s)
  tab = open_with(shared_host, "New records")
  expect tab.is_visible("New zone file")
  for fault in ["a CNAME b\nb CNAME a", "www A 192.0.2.1"] {
    paste_records(tab, shared_host + fault)
    for title in ["Checklist", "New records"] {
      tab.click(title)
      expect tab.is_visible("There's nothing to export yet. The notice above says what's needed.")
      expect tab.count(css(".panel button")) == 0
    }
  }
}

test "a domain of 300 records is planned" {
  set_time_limit(120s)
  extra = List.filled_by(99, i => "a{i} A 203.0.113.10\nc{i} CNAME a{i}\nt{i} TXT \"note {i}\"\n")
  tab = open_with(shared_host + extra.join(""), "Checklist")

  // Two steps are for mail, a hundred are switches, and five are the usual ones around them.
  expect tab.texts(css(".tally")) == ["0 of 107 steps done. Take them in order."]
}

test "a row that could be two text values takes every export away, until it's mended" {
  set_time_limit(120s)
  (spf, verification) = ("v=spf1 mx -all", "google-site-verification=abc123")
  start = "Record name\tType\tValue\tTTL\nluna.example\tA\t203.0.113.10\t300\nluna.example\tMX\t10 mx.post.example\t300\nluna.example\tTXT\t\"{spf}\""
  tab = open_with("{start}\n\"{verification}\"\t300", "As read")
  expect tab.texts(css(".mending strong")) == ["Lines 4–5"]
  expect tab.texts(css(".mending p")) == [
    "This could be one value or several. Use a row for each value, or put the pieces of one value on one line.",
  ]

  expect tab.texts(css(".records td code")).chunks(4).map(row => row[2]) == ["A", "MX"]
  tab.click("New records")
  expect tab.count(css(".panel button")) == 0

  paste_records(tab, "{start}\t300\nluna.example\tTXT\t\"{verification}\"\t300")
  tab.click("New records")
  expect tab.is_visible("New zone file")
  expect tab.texts(css(".records td :is(code, .badge)")).chunks(5).map(row => row.join(" | "))[2..]
    == ["@ | TXT | {spf} | 300 | Kept", "@ | TXT | {verification} | 300 | Kept"]
}

test "a line that the Actions column would swallow takes every export away" {
  set_time_limit(120s)
  start = "Type\nName\nTTL\nValue\nActions\nA\n@\n300\n203.0.113.10\nEdit\nTXT\n@\n300"
  tab = open_with("{start}\nv=spf1 mx -all\ngoogle-site-verification=abc123\nEdit", "New records")
  expect tab.texts(css(".banner h2")) == ["Export is blocked until these are mended."]
  expect tab.texts(css(".mending strong")) == ["Lines 11–15"]
  expect tab.texts(css(".mending p"))[0].starts_with("This could be one value or several.")
  expect tab.count(css(".panel button")) == 0
}
