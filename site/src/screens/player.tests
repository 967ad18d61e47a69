// The steps that a player takes, for the page tests to share.
import test_tabs { BrowserTab, open_tab }
import ../rules/helpers { say }

pub fn contact_ollo() -> BrowserTab {
  tab = open_tab("/")
  tab.click("Send 11 pulses")
  tab
}

pub fn compose(tab: BrowserTab, text: Str) {
  statement = say(text)
  tab.click(statement.subject.label)
  tab.click(statement.relation.label)
  tab.click(statement.object.label)
}

pub fn send_all(tab: BrowserTab, texts: [Str]) {
  for text in texts {
    compose(tab, text)
    tab.click("Send")
  }
}
