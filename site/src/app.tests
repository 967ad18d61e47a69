import test_tabs { css, open_tab }

test "left to themselves, the Ollo put you to bed in soup" with test_tabs {
  tab = open_tab("/")
  expect tab.count(css(".ollo [data-thing=bed] > [data-thing=soup]")) == 1
  expect tab.count(css(".ollo [data-thing=bed] > [data-thing=you]")) == 1
}
