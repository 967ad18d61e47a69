import test_tabs { css, open_tab }
import ./player { turn_to }

with test_tabs

test "an evening's exchange is on that day's page, with the questions that the radio would ask" {
  tab = open_tab(
    "/?room=ollo.soup-inside-cup.you-bigger-cup.wednesday-you-bigger-cat.thursday-cat-inside-bed"
  )
  expect tab.count(css(".evening")) == 0
  turn_to(tab, "Wednesday")
  expect tab.texts(css(".evening .disc")) == ["3"]
  expect tab.texts(css(".evening .words")) == ["You are bigger than the cat."]
  expect tab.texts(css(".evening .verdict"))
    == ["How extraordinary. Someone has run to wake the builders."]
  expect tab.texts(css(".evening .question"))[0]
    == "We had no idea the cat was so dainty. Should it be served on top, or stirred in?"

  turn_to(tab, "Thursday")
  expect tab.texts(css(".evening .words")) == ["The cat is inside the bed."]
  expect tab.texts(css(".evening .verdict")) == [
    "We did wonder, from your face. It will be so by morning. So the bed is bigger than the cat.",
  ]
}

test "the host reports a contradiction in person" {
  tab = open_tab("/?room=ollo.air-inside-room.monday-you-fears-air")
  expect tab.has_text(css(".evening .verdict"), "Contradiction! Together with statement 1, this")
  expect tab.texts(css(".evening .set-aside .words")) == ["You fear air."]
}
