// The example in README.md, followed as it's written there.
import test_tabs { css, open_tab }

with test_tabs

const records = """
  Type   Name  Value         TTL
  A      @     203.0.113.10  3600
  CNAME  www   @             3600
  MX     @     0 @           3600
  """

test "the example in README.md gives the notice and the steps that it shows" {
  set_time_limit(120s)
  tab = open_tab("/")
  tab.click("Start a new move")
  tab.type("Domain", "luna.example")

  // Its lines are indented if they're copied from the file itself.
  indent = each("", "       ")
  tab.paste("Pasted records", indent + records.replace("\n", "\n{indent}"))
  tab.type("Old server", "203.0.113.10")
  tab.type("New server", "198.51.100.7")
  expect tab.texts(css(".banner :is(h2, p)")) == [
    "Caught: mail for @luna.example depends on a name that's about to move.",
    "This plan separates them first, so mail arrives where it does today, after every step.",
  ]

  tab.click("Checklist")
  expect tab.texts(css(".steps .title")) == [
    "1. Add mail.luna.example for mail",
    "2. Send mail for @luna.example to mail.luna.example",
    "3. Lower the TTLs to 5 minutes",
    "4. Wait 1 hour",
    "5. Check that the site is ready on 198.51.100.7",
    "6. Point luna.example at the new server",
    "7. Open the website, and send a test email each way",
    "8. Put the TTLs back",
  ]
}
