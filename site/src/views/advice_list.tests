import test_tabs { css, open_tab }

with test_tabs

test "the advice follows the choice about mail" {
  set_time_limit(120s)
  tab = open_tab("/")
  expect tab.texts(css(".advice strong")) == [
    "Don't cancel the old hosting",
    "Check the staff's phones",
    "SPF's “a” will follow trattorialuna.example to the new server",
  ]

  expect tab.has_text(css(".advice"), "Set it to mail.trattorialuna.example first")
  tab.click("Moves there too")
  expect tab.count(css(".advice")) == 0
}
