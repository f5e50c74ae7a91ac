import test_tabs { css, open_tab }
import ../job/examples { Example }
import ../job/survey
import ./pages { paste_records }

with test_tabs

test "the domain and the old server can be taken from the paste" {
  set_time_limit(120s)
  tab = open_tab("/")
  tab.click("Start a new move")
  expect tab.is_visible("Columns are recognized")
  paste_records(tab, "luna.example. 600 IN A 203.0.113.10")
  tab.click("These look like luna.example's. Use that.")
  tab.click("The website is at 203.0.113.10 today. Use that.")
  expect (tab.value("Domain"), tab.value("Old server")) == ("luna.example", "203.0.113.10")
  expect tab.count(css(".hint")) == 0
}

test "a file is added below what's been pasted, unless it isn't text" {
  set_time_limit(120s)
  tab = open_tab("/")
  paste_records(tab, "A @ 203.0.113.10")
  tab.add_file("mail.csv", "text/csv", "MX,@,0 mail".bytes)
  tab.add_file("logo.png", "image/png", [0x89, 0xff])
  tab.drop_files("Pasted records", ["mail.csv", "logo.png"])
  expect tab.is_visible("That isn't a text file. Try a CSV export or a zone file.")
  expect tab.value("Pasted records") == "A @ 203.0.113.10\n\nMX,@,0 mail"
}

test "the rows that block the export are highlighted from end to end" {
  job = Example.bakery.job()
  marks = marks_for(survey.of(job).old_panel, job.paste)
  expect marks.map(mark => "{mark.line}: {mark.start}-{mark.end}")
    == ["1: 0-29", "7: 0-19", "8: 0-42", "9: 0-22", "10: 0-23"]
}

test "a field says what's wrong with it, unless it's blank" {
  set_time_limit(120s)
  tab = open_tab("/")
  tab.click("They change")
  (field, typed, reason) = each(
    ("Domain", "luna", "Write it like restaurant.com. A name with accents needs its xn-- form."),
    ("Old server", "203.0", "“203.0” isn't an IP address or a host name."),
    ("New name servers", "ns1.fresh.example", "Give two or more different name servers."),
  )

  tab.type(field, typed)
  expect tab.texts(css(".form .danger")) == [reason]
  expect tab.attribute(field, "aria-invalid") == "true"
  tab.type(field, " ")
  expect tab.count(css(".form .danger")) == 0 and tab.attribute(field, "aria-invalid") == "false"
}

test "each choice is made by itself, and neither can be made without a domain" {
  set_time_limit(120s)
  tab = open_tab("/")
  answers = ["Stays where it is", "Moves there too", "They stay", "They change"]
  expect tab.texts(css(".choice")) == answers.map(answer => Text(answer))
  tab.click("They change")
  expect answers.map(answer => tab.is_checked(answer)) == [true, false, false, true]
  tab.click("Moves there too")
  tab.click("They stay")
  expect answers.map(answer => tab.is_checked(answer)) == [false, true, true, false]
  tab.type("Domain", "")
  expect answers.all(answer => tab.is_disabled(answer))
}
