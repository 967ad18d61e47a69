// The steps that a player takes, for the page tests to share.
import json
import test_tabs { BrowserTab, css, open_tab }
import ../rules/helpers { say, say_all }
import ../rules/words { Statement }
import ../story/game { arrived }
import ../story/peoples { People }
import ../story/week { Day }
import ./saves { save_elsewhere }

pub fn contact_ollo() -> BrowserTab {
  tab = open_tab("/")
  tab.click("Send 11 pulses")
  tab
}

pub fn compose(tab: BrowserTab, text: Str) {
  statement = say(text)
  tab.click(statement.subject.label)
  tab.click(statement.relation.label)
  tab.click(statement.object.label)
}

pub fn send_all(tab: BrowserTab, texts: [Str]) {
  for text in texts {
    compose(tab, text)
    tab.click("Send")
  }
}

pub fn have_a_word(tab: BrowserTab, text: Str) {
  tab.click("Have a word with your host")
  compose(tab, text)
  tab.click("Say it")
}

// Opens the page on a saved game that has just arrived.
pub fn arrive(people: People, statements: [Statement]) -> BrowserTab {
  tab = open_tab("/")
  game = arrived(people, statements) else panic("those statements can't be sent")
  save_elsewhere(tab, "\{\"game\":{json.encode(game)}}")
  tab
}

pub fn arrive_having_said(people: People, texts: [Str]) -> BrowserTab {
  arrive(people, say_all(texts))
}

pub fn open_page(tab: BrowserTab) -> Text { tab.texts(css("[role=tab][aria-selected=true]"))[0] }

pub fn turn_to(tab: BrowserTab, page: Str) { tab.click(css("[role=tab]", text: page)) }

// Opens the guest book, and returns the days whose tabs say that they went well.
pub fn days_marked_good(tab: BrowserTab) -> List<Text> {
  turn_to(tab, "Guest book")
  tab.texts(css("[role=tab]:has(.outcome:not(.poor))"))
}

// Goes on a day at a time, until a day's page or the guest book is open.
pub fn go_on_to(tab: BrowserTab, page: Str) {
  for _ in Day.all {
    if open_page(tab) == page { return }
    tab.click(css(".diary footer .primary"))
  }

  expect open_page(tab) == page
}

// Returns the numbers in one of an SVG element's attributes.
pub fn numbers_in(tab: BrowserTab, selector: Str, attribute: Str) -> List<F64> {
  text = tab.attribute(css(selector), attribute) else panic("{selector} has no {attribute}")
  text.replace("(", " ").replace(")", " ").words().list().filter_map(word => word.to_float())
}
