// A change of name servers, as the page shows it.
import test_tabs { BrowserTab, css, wait }
import ../job/jobs { between, fresh_rows, stale_rows }
import ./pages { new_records, open_change, open_with }

with test_tabs

fn step(number: Int, part: Str) -> Text { css(".steps li:nth-child({number}) :is({part})") }

test "the page shows the four steps, and the same words as the download" {
  set_time_limit(120s)
  tab = open_change(between(stale_rows, "{fresh_rows}\nshop A 999.1.1.1"), "Checklist")
  tab.click("Leave it out: line 9 of the new panel")
  expect tab.texts(css(".tone-caught h2")) == ["The new panel would send mail to 198.51.100.7."]
  expect tab.texts(css(".steps h3, .steps .title"))[..8] == [
    "Changing the name servers",
    "1. Turn DNSSEC off at the registrar, if it's on",
    "2. Make the new panel match the old one",
    "3. Change the name servers at the registrar to ns1.fresh.example, ns2.fresh.example",
    "4. Wait 2 days",
    "Ahead of the move",
    "5. Lower the TTLs to 5 minutes",
    "6. Wait 1 hour",
  ]

  expect tab.texts(step(2, ".by-hand")) == ["shop A 999.1.1.1"]
  expect tab.texts(step(2, "strong")).join(" ") == "Remove Remove Remove Remove Add Add Add Add"
  tab.click("Download the checklist")
  steps = tab.downloads()[0].text().cut_text("\nWorth knowing").0.lines()[1..].join(" ")
  unboxed = steps.replace("[ ]", "").replace("(", "").replace(")", "").replace(">", "")
  shown = tab.texts(css(".steps :is(h3, .title, p, strong, code)")).join(" ")
  expect shown.words().list() == unboxed.words().list()
}

test "pasting the matched panel turns the notice green" {
  set_time_limit(120s)
  tab = open_change(between(stale_rows, fresh_rows), "Checklist")
  tab.type("The new panel's records", "")
  expect tab.texts(css(".tone-caught h2")) == ["The new panel has nowhere to send mail."]
  tab.paste("The new panel's records", between("", stale_rows.replace("stale", "fresh")).new_paste)
  expect tab.texts(step(2, "p, code")) == ["The panels match, so there's nothing to edit."]
  expect tab.count(css(".tone-clear")) == 1
}

test "the wait for the name servers runs from step 3" {
  set_time_limit(120s)
  tab = open_change(between(stale_rows, fresh_rows), "Checklist")
  for number in 1..=3 { tab.click(step(number, "input")) }
  wait(47h)
  tab.click(step(4, "input"))
  expect tab.is_visible("Has the wait really passed?")
  tab.press("escape")
  wait(1h)
  tab.click(step(4, "input"))
  expect tab.texts(css(".tally")) == ["4 of 10 steps done. Take them in order."]
}

test "New records has no NS record of the domain's, even as a change, but the backup has" {
  set_time_limit(120s)
  tab = open_change(between(stale_rows, fresh_rows), "Routes")
  expect new_records(tab) == [
    "@ A 198.51.100.7",
    "@ MX 10 mx.post.example.",
    "@ TXT v=spf1 include:post.example -all",
    "www CNAME luna.example.",
  ]

  tab.click("Changes")
  expect tab.has_text(css(".panel"), "203.0.113.10") and not tab.has_text(css(".panel"), "ns2.")
  tab.click("Backup of today's")
  expect tab.downloads()[0].text().count(" IN ") == 6
}

test "name servers that won't do take the exports away, and the notice says why" {
  set_time_limit(120s)
  tab = open_change(between(stale_rows, fresh_rows), "New records")
  for (typed, reason) in [
    ("", "Enter two or more. The new host's welcome email usually gives them."),
    ("ns1.fresh.example", "Give two or more different name servers."),
    ("192.0.2.1, 192.0.2.2", "“192.0.2.1” isn't a host name, such as ns1.host.com."),
    (
      "ns1.luna.example, ns2.fresh.example",
      "ns1.luna.example is inside the domain. The name servers have to be outside it.",
    ),
    (
      "ns2.stale.example, ns1.stale.example",
      "These are the name servers that the old panel already has.",
    ),
  ] {
    tab.type("New name servers", typed)
    expect tab.texts(css(".tone-blocked p")) == [reason] and tab.count(css(".panel button")) == 0
  }
}

test "what has to be mended says which paste it's in, and As read has each by itself" {
  set_time_limit(120s)
  row = "shop A 999.1.1.1"
  job = between("{stale_rows}\n{row}", "{fresh_rows}\n{row}\na CNAME b\nb CNAME a")
  tab = open_change(job, "As read")
  loop_lines = "Lines 10, 11 of the new panel"
  expect tab.texts(css(".mending strong"))
    == ["Line 9 of the old panel", "Line 9 of the new panel", loop_lines]
  tab.click("Leave it out: line 9 of the new panel")
  expect tab.texts(css(".mending strong")) == ["Line 9 of the old panel", loop_lines]
  tab.click("Leave it out: line 9 of the old panel")
  tab.click("Put it back: line 9 of the new panel")
  expect tab.texts(css(".mending strong")) == ["Line 9 of the new panel", loop_lines]

  expect tab.texts(css(".panel h3, .panel .caption")).map(text => Text(text.cut('.').0))
    == ["The old panel", "6 records in all", "The new panel", "8 records in all"]
  values = tab.texts(css(".records td code")).chunks(4).map(cells => cells[3])
  expect (values.size, values[2], values[8]) == (14, "203.0.113.10", "198.51.100.7")
}

test "a file that's dropped on the second box is only added there" {
  set_time_limit(120s)
  tab = open_with("A @ 203.0.113.10", "Routes")
  tab.click("They change")
  tab.add_file("new.csv", "text/csv", "MX,@,0 mail".bytes)
  tab.drop_files("The new panel's records", ["new.csv"])
  expect tab.value("The new panel's records") == "MX,@,0 mail"
  expect tab.value("Pasted records") == "A @ 203.0.113.10"
}

const code = "Keep @ fresh-verify=abc"

fn open_with_keys() -> BrowserTab {
  open_change(
    between(
      "{stale_rows}\ndefault._domainkey TXT \"{"Ab+/".repeat(100)}\"",
      "{fresh_rows}\ndefault._domainkey TXT \"{"aB+/".repeat(100)}\"\n@ TXT \"fresh-verify=abc\"",
    ),
    "Checklist",
  )
}

test "a tick keeps a verification code, and what can't be kept says why" {
  set_time_limit(120s)
  tab = open_with_keys()
  expect tab.texts(css(".offer:has(:disabled) :is(strong, small)")) == [
    "@",
    "Can't be kept. It's an SPF record, and would change who may send the domain's mail.",
    "default._domainkey",
    "Can't be kept. It would be a second record at a _domainkey name, so signed mail could fail.",
  ]

  expect tab.texts(step(2, ".addition .value")).has("Ab+/".repeat(100))
  for is_kept in [true, false] {
    tab.click(code)
    tab.click("Checklist")
    expect tab.texts(css(".removal .value")).has("fresh-verify=abc") != is_kept
    expect new_records(tab).has("@ TXT fresh-verify=abc") == is_kept
  }
}

test "a change outlasts a reload and a spell at stay, but not another domain" {
  set_time_limit(120s)
  tab = open_with_keys()
  tab.click(code)
  fields = ["New name servers", "The new panel's records", "Pasted records"]
  entered = fields.map(field => tab.value(field))
  tab.reload()
  expect tab.is_checked("They change") and tab.is_checked(code)
  expect fields.map(field => tab.value(field)) == entered

  tab.type(fields[1], "")
  tab.paste(fields[1], "{entered[1]}\nshop A 999.1.1.1")
  expect tab.count(css(".tone-blocked")) == 1
  tab.click("They stay")
  tab.click("Checklist")
  expect tab.texts(css(".tally")) == ["0 of 6 steps done. Take them in order."]
  expect new_records(tab)[..2] == ["@ NS ns1.stale.example.", "@ NS ns2.stale.example."]

  tab.click("They change")
  expect tab.is_checked(code)
  tab.type("Domain", "sole.example")
  expect tab.is_checked("They stay") and tab.count(css("#new-paste")) == 0
}
