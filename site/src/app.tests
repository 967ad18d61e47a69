import test_tabs { css, open_tab }

test "left to themselves, the Ollo put you to bed in soup" with test_tabs {
  tab = open_tab("/")
  tab.click("Send 11 pulses")
  tab.click("Set out early")
  tab.click("Go anyway")
  expect tab.count(css("[data-thing=bed] > [data-thing=soup]")) == 1
  expect tab.count(css("[data-thing=bed] > [data-thing=you]")) == 1
}
