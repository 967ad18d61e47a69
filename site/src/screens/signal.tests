import test_tabs { css, open_tab, role }
import ./player { go_on_to, send_all }

with test_tabs

test "each star sends its own run of primes" {
  tab = open_tab("/")
  expect tab.texts(css(".pulses b")) == ["2", "3", "5", "7", "?"]
  expect tab.count(css(".pulses circle")) == 17
  tab.click("Wolf 1061")
  expect tab.texts(css(".pulses b")) == ["2", "3", "5", "7", "11", "13", "?"]
}

test "a wrong reply comes back as a rectangle, and is forgotten at another star" {
  tab = open_tab("/")
  tab.click("Send 12 pulses")
  expect tab.has_text(css(".echo"), "Your 12 come back as 3 neat rows of 4.")
  tab.click("Epsilon Eridani")
  expect tab.texts(css(".echo")) == [""]
  tab.click("Send 13 pulses")
  expect tab.count(css("main.varrow")) == 1 and tab.count(css(".pulses")) == 0
}

test "a star remembers your best week there, and not your latest" {
  set_time_limit(120s)
  tab = open_tab("/")
  for said in [["air inside room", "fire inside lamp"][..], ["air inside room"][..]] {
    tab.click("Send 11 pulses")
    send_all(tab, said)
    tab.click("Set out early")
    tab.click("Go anyway")
    go_on_to(tab, "Guest book")
    tab.click("Answer another star")
    tab.click("Fly home")
    expect tab.texts(css(".star.ollo .best")) == ["Best week: 2 of 7"]
  }

  // A conversation that's abandoned isn't a week.
  tab.click("Wolf 1061")
  tab.click("Send 17 pulses")
  tab.click("Start over")
  expect tab.count(css(".best")) == 1
}
