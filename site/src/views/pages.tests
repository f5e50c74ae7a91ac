// Steps that the page tests share.
import test_tabs { BrowserTab, css, open_tab }
import ../job/job { Job }

pub fn paste_records(tab: BrowserTab, text: Str) {
  tab.type("Pasted records", "")
  tab.paste("Pasted records", text)
}

pub fn new_records(tab: BrowserTab) -> List<Text> {
  tab.click("New records")
  tab.texts(css(".records td code")).chunks(4).map(row => row[..3].join(" "))
}

// Opens a move of luna.example from 203.0.113.10 to 198.51.100.7, at one of the results' tabs.
pub fn open_with(paste: Str, results: Str) -> BrowserTab {
  tab = open_tab("/")
  tab.type("Domain", "luna.example")
  paste_records(tab, paste)
  tab.click(results)
  tab
}

// Enters a job's change of name servers by hand, and opens one of the results' tabs.
pub fn open_change(job: Job, results: Str) -> BrowserTab {
  tab = open_with(job.paste, results)
  tab.click("They change")
  tab.type("New name servers", job.name_servers)
  tab.paste("The new panel's records", job.new_paste)
  tab
}
