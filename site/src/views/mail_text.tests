// Aliases that lead to mail's text, as the page shows them.
import test_tabs { css }
import ../job/jobs { leftover_rows }
import ./pages { new_records, open_with }

with test_tabs

const text_rows = """
  @ TXT "v=spf1 include:spf.luna.example -all"
  spf CNAME oldmenu
  oldmenu TXT "v=spf1 ip4:192.0.2.1 -all"
  """

test "an alias that leads to mail's text follows its target, and says why it can't be retired" {
  set_time_limit(120s)
  tab = open_with("{leftover_rows}\n{text_rows}", "Routes")
  reason = "It's needed to find the text that mail servers look up at spf.luna.example."
  expect tab.texts(css(".refusals :is(dt, dd)"))[4..]
    == ["oldmenu.luna.example", reason, "spf.luna.example", reason]
  expect tab.is_disabled("Move spf.luna.example") and tab.is_checked("Move spf.luna.example")
  tab.click("Move oldmenu.luna.example")
  expect not tab.is_checked("Move spf.luna.example")
  expect new_records(tab).has("spf CNAME oldmenu.luna.example.")
}

test "the notice says which name loses its text, where visitors need its alias replaced" {
  set_time_limit(120s)
  rows = text_rows.replace("CNAME oldmenu", "CNAME www").replace("oldmenu TXT", "@ TXT")
  tab = open_with("{leftover_rows}\n{rows}", "Routes")
  tab.click("Move www.luna.example")
  expect tab.texts(css(".tone-caught h2")) == ["spf.luna.example loses its text at step 1."]
}
