import test_tabs { css, open_tab }
import ./player { compose, contact_ollo, send_all }

with test_tabs

test "a statement is read back in words and pictures, and can be sent only when it's whole" {
  tab = contact_ollo()
  tab.click("Soup")
  expect tab.is_disabled("Send") and tab.is_visible("Pick a relation.")
  tab.click("inside")
  expect tab.is_disabled("Send")
    and tab.is_visible("Pick a second picture. They'll put the first in the second.")
  tab.click("Cup")
  expect tab.texts(css(".caption")) == ["Soup is inside the cup."]
  tab.double_click("Send")
  expect tab.texts(css(".sent .words")) == ["Soup is inside the cup."]
  expect tab.count(css(".sent [data-picture=soup] + [data-picture=inside] + [data-picture=cup]"))
    == 1
  expect tab.texts(css(".allowance")) == ["9 left"] and tab.count(css(".allowance .lit")) == 9
  expect tab.is_visible("Statement 2 of 10") and tab.is_visible("Pick a picture to begin.")
}

test "either picture can be changed, and the two can be swapped" {
  tab = contact_ollo()
  compose(tab, "cat bigger you")
  tab.click("Bed")
  expect tab.texts(css(".caption")) == ["The cat is bigger than the bed."]
  tab.click("The first picture: Cat")
  tab.click("Cup")
  tab.click("Swap the pictures")
  expect tab.texts(css(".caption")) == ["The bed is bigger than the cup."]
}

test "what can't be sent is explained" {
  tab = contact_ollo()
  send_all(tab, ["cat bigger you"])
  compose(tab, "cat bigger you")
  expect tab.is_disabled("Send") and tab.is_visible("You've already sent that.")
  for (picture, problem) in [
    ("Cat", "The two pictures have to be different."),
    ("Soup", "Stuff has no size, so only things can be bigger than each other."),
    ("Room", "You can only say what stuff is inside the room, or how warm it is."),
  ] {
    tab.click(picture)
    expect tab.is_disabled("Send") and tab.is_visible(problem)
  }
}

test "the aliens report deductions and contradictions, and a contradiction uses up a statement" {
  tab = contact_ollo()
  send_all(tab, ["cat inside cup", "you bigger cup", "you bigger cat", "you inside cat"])
  expect tab.texts(css(".verdict")) == [
    "Your first words! We have had them framed. So the cup is bigger than the cat.",
    "How extraordinary. The builders have been told. So you are bigger than the cat.",
    "We had already worked that out, but it is lovely to hear you say it.",
    "Contradiction! Together with statements 1 and 2, this means that you are bigger than the cat, and yet the cat is bigger than you. We have set it aside.",
  ]
  expect tab.texts(css(".set-aside .words")) == ["You are inside the cat."]
  expect tab.is_visible("6 left")
}

test "a question leaves their minds once it's answered" {
  tab = contact_ollo()
  swim = "Do you prefer to swim in by the door, or by the window?"
  expect tab.texts(css(".worries li")) == ["Do you sleep better with noodles, or without?", swim]
  send_all(tab, ["feathers inside bed"])
  expect tab.texts(css(".worries li")) == [
    swim,
    "Will it trouble you if your reading light hums?",
    "When you wash, how long do you like to be left out to dry?",
  ]
}

test "two tabs share the ten statements, even with a draft waiting in each" {
  set_time_limit(120s)
  tab = contact_ollo()
  other = open_tab("/")
  things = ["cat", "bed", "bath", "cup", "lamp", "air", "water", "soup", "snow"]
  for thing in things { send_all(tab, ["you warmer {thing}"]) }
  compose(tab, "you needs air")
  compose(other, "you needs soup")
  other.click("Send")
  tab.reload()
  for each_tab in [tab, other] {
    expect each_tab.count(css(".sent")) == 10 and each_tab.count(css(".composer")) == 0
    expect each_tab.texts(css(".sent .words")).last() == "You need soup."
    expect each_tab.is_visible("Set out for Tau Ceti") and each_tab.count(css(".keep-back")) == 0
    expect each_tab.has_text(css(".worries"), "It's too late to put these right.")
  }
}

test "two tabs with the same draft send it only once" {
  tab = contact_ollo()
  other = open_tab("/")
  for each_tab in [tab, other] { compose(each_tab, "you needs air") }
  expect other.is_enabled("Send")
  tab.click("Send")
  expect other.is_disabled("Send") and other.is_visible("You've already sent that.")
  for each_tab in [tab, other] {
    expect each_tab.texts(css(".sent .words")) == ["You need air."]
  }
}

test "leaving early and starting over both ask first" {
  tab = contact_ollo()
  send_all(tab, ["you needs soup"])
  tab.click("Set out early")
  expect tab.is_visible(
    "You'll keep 9 statements back, and can say one each evening from Monday to Saturday. They'll guess the rest."
  )
  tab.click("Keep talking")
  tab.click("Start over")
  tab.press("escape")
  expect tab.count(css(".sent")) == 1
  tab.click("Start over")
  tab.click("Forget it all")
  tab.click("Send 11 pulses")
  expect tab.count(css(".sent")) == 0 and tab.is_visible("10 left")
}

test "each reply has its own questions, and counts the deductions that it doesn't name" {
  tab = contact_ollo()
  send_all(tab, ["you needs soup", "cat inside cup", "lamp inside bath", "cup inside lamp"])
  expect tab.texts(css(".sent .disc")) == ["1", "2", "3", "4"]
  expect tab.texts(css(".reply:nth-child(3) .question")) == [
    "So you need soup! How deep do you like it at night?",
    "Will it trouble you if your reading light hums?",
  ]

  // Joining the two nests gives three new facts about what's inside, and four about size.
  expect tab.has_text(css(".reply:last-child .verdict"), "and 4 more things follow.")
}

test "they thank you for a filling that they had only deduced" {
  tab = contact_ollo()
  send_all(tab, ["you inside bath", "water inside you", "water inside bath", "bath bigger you"])
  expect tab.texts(css(".verdict"))[2..] == [
    "We would never have guessed.",
    "We had already worked that out, but it is lovely to hear you say it.",
  ]
}

test "the radio says that statements can be kept back" {
  expect contact_ollo().has_text(css(".keep-back"), "You can keep statements back")
}
