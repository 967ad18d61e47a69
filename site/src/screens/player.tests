// The steps that a player takes, for the page tests to share.
import json
import test_tabs { BrowserTab, css, open_tab }
import ../rules/helpers { say }
import ../rules/words { Statement }
import ../story/game { arrived }
import ../story/peoples { People }

pub fn contact_ollo() -> BrowserTab {
  tab = open_tab("/")
  tab.click("Send 11 pulses")
  tab
}

pub fn compose(tab: BrowserTab, text: Str) {
  statement = say(text)
  tab.click(statement.subject.label)
  tab.click(statement.relation.label)
  tab.click(statement.object.label)
}

pub fn send_all(tab: BrowserTab, texts: [Str]) {
  for text in texts {
    compose(tab, text)
    tab.click("Send")
  }
}

// Opens the page on a saved game that has just arrived.
pub fn arrive(people: People, statements: [Statement]) -> BrowserTab {
  tab = open_tab("/")
  game = arrived(people, statements) else panic("those statements can't be sent")
  tab.store(:local, "guest-room", "\{\"game\":{json.encode(game)}}")
  tab
}

pub fn arrive_having_said(people: People, texts: [Str]) -> BrowserTab {
  arrive(people, texts.map(text => say(text)))
}

// Returns the numbers in one of an SVG element's attributes.
pub fn numbers_in(tab: BrowserTab, selector: Str, attribute: Str) -> List<F64> {
  text = tab.attribute(css(selector), attribute) else panic("{selector} has no {attribute}")
  text.replace("(", " ").replace(")", " ").words().list().filter_map(word => word.to_float())
}
