import test_tabs { css, role }
import ./player { arrive_having_said }

with test_tabs

test "the cup shows just the statements and assumptions behind it" {
  said = [
    "air inside room", "soup inside you", "you inside soup", "bed bigger bath", "you bigger lamp",
  ]
  tab = arrive_having_said(:ollo, said)
  tab.click("Why the cup?")
  expect tab.texts(css(".conclusions .words")) == [
    "Soup is inside the cup.",
    "The cup is bigger than you.",
    "The cup is bigger than the lamp.",
  ]
  expect [1, 2, 3].map(row => tab.texts(css(".conclusions li:nth-child({row}) .disc")).join(" "))
    == ["2 A", "B", "5 B"]
  expect tab.texts(css(".said .disc")) == ["2", "5"]
  expect tab.texts(css(".said .words")) == ["Soup is inside you.", "You are bigger than the lamp."]
  expect tab.texts(css(".assumed .disc")) == ["A", "B"]
  expect tab.texts(css(".assumed q"))
    == ["We only drink what we are already full of.", "We climb into our meals."]
  expect tab.texts(css(".assumed small")) == [
    "They didn't know what fills the cup, but they believed that soup is inside you.",
    "They didn't know which is bigger, the cup or you.",
  ]
}

test "a click on something inside the bed asks about it, and not about the bed" {
  tab = arrive_having_said(:ollo, [])
  tab.click(css("[data-thing=bed] > [data-thing=you]"))
  expect tab.texts(css("dialog h2")) == ["You"]
  tab.press("escape")
  expect tab.count(css("dialog")) == 0
}

test "the diary asks about its own day's furnishing" {
  tab = arrive_having_said(:ollo, ["air inside room"])
  tab.click("Why is it like this?")
  expect tab.texts(css("dialog h2")) == ["The room"]
    and tab.is_visible("Nothing. They assumed nothing about it.")
  tab.click("Close")
  tab.click("On to Tuesday")
  tab.click("Why is it like this?")
  expect tab.texts(css("dialog h2")) == ["The bed"]
  expect tab.is_visible("None. Nothing that you said had any bearing on it.")
}

test "a room that nothing is believed about says so" {
  tab = arrive_having_said(:ollo, ["you fears water", "you fears soup"])
  tab.click("Why is it like this?")
  expect tab.is_visible("Nothing at all, so they left it bare.")
}

test "a spare guest is drawn and explained" {
  tab = arrive_having_said(:ollo, ["you inside bed", "you inside bath"])
  tab.click(css("[data-thing=bath] > .spare[data-thing=you]"))
  expect tab.texts(css(".spares"))
    == ["That takes being in 2 places at once, so they made 1 spare, out of wool."]
}

test "a fear of fire is named as the reason for a snowy room, an empty cup and an empty lamp" {
  tab = arrive_having_said(:varrow, ["you fears fire"])
  tab.click("Why {each("the room", "the cup", "the lamp")}?")
  expect not tab.is_visible("None. Nothing that you said had any bearing on it.")
  expect tab.texts(css(".said .disc")) == ["1"]
  expect tab.texts(css(".said .words")) == ["You fear fire."]
}
