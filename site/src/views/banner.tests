import test_tabs { css }
import ./pages { open_with }

with test_tabs

test "a paste with no MX record is questioned in the notice" {
  set_time_limit(120s)
  tab = open_with("A @ 203.0.113.10", "Checklist")
  expect tab.texts(css(".banner h2")) == ["No MX record was pasted. Is that all of the records?"]
}
