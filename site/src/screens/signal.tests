import test_tabs { css, open_tab, role }

with test_tabs

test "each star sends its own run of primes" {
  tab = open_tab("/")
  expect tab.texts(css(".pulses b")) == ["2", "3", "5", "7", "?"]
  expect tab.count(css(".pulses circle")) == 17
  tab.click("Wolf 1061")
  expect tab.texts(css(".pulses b")) == ["2", "3", "5", "7", "11", "13", "?"]
}

test "a wrong reply comes back as a rectangle, and is forgotten at another star" {
  tab = open_tab("/")
  tab.click("Send 12 pulses")
  expect tab.has_text(css(".echo"), "Your 12 come back as 3 neat rows of 4.")
  tab.click("Epsilon Eridani")
  expect tab.texts(css(".echo")) == [""]
  tab.click("Send 13 pulses")
  expect tab.count(css("main.varrow")) == 1 and tab.count(css(".pulses")) == 0
}
