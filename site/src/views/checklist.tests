import test_tabs { BrowserTab, css, open_tab, wait }
import ./pages { open_with }

with test_tabs

fn open_checklist() -> BrowserTab {
  tab = open_tab("/")
  tab.click("Checklist")
  tab
}

fn box(number: Int) -> Text { css(".steps li:nth-child({number}) input") }

fn tally(tab: BrowserTab) -> Text { tab.texts(css(".tally")).join("") }

test "the steps make mail safe before the website is switched" {
  set_time_limit(120s)
  tab = open_checklist()
  expect tab.texts(css(".steps h3, .steps .title")) == [
    "Ahead of the move",
    "1. Give mail.trattorialuna.example a record of its own",
    "2. Send mail for @trattorialuna.example to mail.trattorialuna.example",
    "3. Lower the TTLs to 5 minutes",
    "4. Wait 4 hours",
    "Moving day",
    "5. Check that the site is ready on 198.51.100.7",
    "6. Point trattorialuna.example at the new server",
    "7. Point menu.trattorialuna.example at the new server",
    "Settling in",
    "8. Open the website, and send a test email each way",
    "9. Put the TTLs back",
  ]

  expect tab.texts(css(".next .edit :is(strong, code)")).join(" ")
    == "Remove mail CNAME trattorialuna.example. TTL 14400 Add mail A 203.0.113.10 TTL 14400"
  tab.click("Copy 0 mail.trattorialuna.example.")
  expect tab.copied() == "0 mail.trattorialuna.example."
}

test "the page shows the same steps and edits as the download, whose text is proved" {
  set_time_limit(120s)
  tab = open_checklist()
  tab.click("Download the checklist")
  steps = tab.downloads()[0].text().cut_text("\nWorth knowing").0.lines()[1..].join(" ")
  unboxed = steps.replace("[ ]", "").replace("(", "").replace(")", "")
  shown = tab.texts(css(".steps :is(h3, .title, p, strong, code)")).join(" ")
  expect shown.words().list() == unboxed.words().list()
}

test "steps are ticked in order, and unticking one unticks those after it" {
  set_time_limit(120s)
  tab = open_checklist()
  expect tab.is_disabled(box(2))
  for number in 1..=3 { tab.click(box(number)) }
  tab.reload()
  tab.click("Checklist")
  expect tally(tab) == "3 of 9 steps done. Take them in order."
  tab.click(box(2))
  expect tally(tab) == "1 of 9 steps done. Take them in order."
  expect not tab.is_checked(box(3)) and tab.is_disabled(box(3))
}

test "the wait says when it ends, counting from the step before it" {
  set_time_limit(120s)
  tab = open_checklist()
  tab.click(box(1))
  tab.click(box(2))

  // The tests' clock starts at 9:00 AM.
  wait(30m)
  tab.click(box(3))
  expect tab.texts(css(".until"))[0].contains("1:30")
}

test "cutting the wait short takes a second thought" {
  set_time_limit(120s)
  tab = open_checklist()
  for number in 1..=4 { tab.click(box(number)) }
  expect tab.is_visible("Has the wait really passed?")
  tab.press("escape")
  expect not tab.is_checked(box(4)) and tab.is_disabled(box(5))
  tab.click(box(4))
  tab.click("It has passed")
  expect tab.is_checked(box(4))
}

test "a finished checklist reopens at the first step that changes" {
  set_time_limit(120s)
  tab = open_checklist()
  for number in 1..=3 { tab.click(box(number)) }
  wait(4h)
  for number in 4..=9 { tab.click(box(number)) }
  expect tally(tab) == "All moved in. Every step is done."
  tab.type("New server", "198.51.100.8")
  expect tally(tab) == "4 of 9 steps done. Take them in order."
}

test "the checklist downloads with its ticks" {
  set_time_limit(120s)
  tab = open_checklist()
  tab.click(box(1))
  tab.click("Download the checklist")
  [file] = tab.downloads()[..] else panic("one file was downloaded")
  expect file.name == "trattorialuna.example-checklist.txt"
  expect file.text().contains("[x] 1. Give") and file.text().contains("[ ] 2. Send")
  expect file.text().contains("Don't cancel the old hosting")
}

test "a row that's left out is in the notice, above the steps, and in each download" {
  set_time_limit(120s)
  tab = open_with("A @ 203.0.113.10\nMX @ 5 @\nTXT @ \"one\"\n\"two\"", "Checklist")
  expect tab.count(css(".left-out")) == 0
  tab.click("Leave it out: line 3")
  expect tab.has_text(css(".banner"), "1 row is left out, and the plan doesn't protect it.")
  expect tab.texts(css(".left-out code")).map(text => text.words().list().join(" "))
    == [`TXT @ "one" "two"`]
  for button in ["Download the checklist", "New records", "New zone file", "Backup of today's"] {
    tab.click(button)
  }

  [checklist, zone, backup] = tab.downloads()[..] else panic("three files were downloaded")
  expect checklist.text().lines()[2..4] == [`> TXT @ "one"`, `> "two"`]
  for file in [zone, backup] {
    expect file.text().lines()[3..5] == [`; TXT @ "one"`, `; "two"`]
  }
}
