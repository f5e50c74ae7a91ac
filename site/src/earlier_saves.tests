// Moves as earlier versions of the page stored them.
import test_tabs { css, open_blank_tab }

with test_tabs

const before_name_servers = `{"domain":"luna.example","paste":"Notes\nA @ 203.0.113.10 3600\nMX @ 0 @ 3600","old_server":"203.0.113.10","new_server":"198.51.100.7","moves_mail_of":"luna.example","chosen":{},"left_out":["Notes"],"ticks":[{"step":"luna.example Lower the TTLs to 5 minutes\n       The switch will spread in minutes, and can be undone as quickly.\n       Set TTL  @  A  203.0.113.10  (TTL 300)\n","at":"2027-03-01T09:00:00.000252Z"},{"step":"luna.example Wait 1 hour\n       Other servers may remember the old records for that long.\n","at":"2027-03-01T11:00:00.000252Z"}]}`

test "a move that was saved before there was a choice of name servers opens as it did, with its ticks" {
  set_time_limit(120s)
  tab = open_blank_tab()
  tab.store(:local, "job", before_name_servers)
  tab.visit("/")
  tab.click("Checklist")
  expect tab.is_checked("They stay") and tab.is_checked("Moves there too")
  expect tab.texts(css(".tally")) == ["2 of 7 steps done. Take them in order."]
}

const before_marks = `{"domain":"luna.example","paste":"$ORIGIN luna.example.\n$TTL 3600\n@ A 203.0.113.10\nwww CNAME @\n@ MX 10 mx.post.example.\noldmenu A 203.0.113.10\ncpanel A 203.0.113.10","old_server":"203.0.113.10","new_server":"198.51.100.7","chosen":{},"left_out":[],"ticks":[{"step":"luna.example Lower the TTLs to 5 minutes\n       The switch will spread in minutes, and can be undone as quickly.\n       Set TTL  @  A  203.0.113.10  (TTL 300)\n       Set TTL  oldmenu  A  203.0.113.10  (TTL 300)\n","at":"2027-03-01T09:00:00.000252Z"},{"step":"luna.example Wait 1 hour\n       Other servers may remember the old records for that long.\n","at":"2027-03-01T11:00:00.000252Z"}],"name_servers":"","new_paste":"","new_left_out":[],"kept":[]}`

test "a move that was saved before there were marks opens as it did, with its ticks" {
  set_time_limit(120s)
  tab = open_blank_tab()
  tab.store(:local, "job", before_marks)
  tab.visit("/")
  tab.click("Checklist")
  expect tab.texts(css(".tally")) == ["2 of 7 steps done. Take them in order."]
  tab.click("Routes")
  tab.click("Retire cpanel.luna.example")
  tab.click("Checklist")
  expect tab.texts(css(".tally")) == ["2 of 8 steps done. Take them in order."]
}
