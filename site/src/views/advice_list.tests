import test_tabs { css, open_tab }
import ./pages { open_with }

with test_tabs

test "the advice follows the choice about mail" {
  set_time_limit(120s)
  tab = open_tab("/")
  expect tab.texts(css(".advice strong")) == [
    "Don't cancel the old hosting",
    "Check the staff's phones",
    "SPF's “a” will follow trattorialuna.example to the new server",
  ]

  expect tab.has_text(css(".advice"), "Set it to mail.trattorialuna.example first")
  tab.click("Moves there too")
  expect tab.count(css(".advice")) == 0
}

test "a paste with no MX record is questioned in the verdict" {
  set_time_limit(120s)
  tab = open_with("A @ 203.0.113.10", "Checklist")
  expect tab.texts(css(".banner h2")) == ["No MX record was pasted. Is that all of the records?"]
}
