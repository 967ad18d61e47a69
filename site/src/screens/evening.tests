import test_tabs { BrowserTab, css, open_blank_tab, open_tab, wait }
import ../rules/words { Thing }
import ./player { arrive_having_said, compose, go_on_to, have_a_word, open_page, turn_to }

with test_tabs

test "an evening's exchange is on that day's page, with the questions that the radio would ask" {
  tab = open_tab(
    "/?room=ollo.soup-inside-cup.you-bigger-cup.wednesday-you-bigger-cat.thursday-cat-inside-bed"
  )
  expect tab.count(css(".evening")) == 0
  turn_to(tab, "Wednesday")
  expect tab.texts(css(".evening .disc")) == ["3"]
  expect tab.texts(css(".evening .words")) == ["You are bigger than the cat."]
  expect tab.texts(css(".evening .verdict"))
    == ["How extraordinary. Someone has run to wake the builders."]
  expect tab.texts(css(".evening .question"))[0]
    == "We had no idea the cat was so dainty. Should it be served on top, or stirred in?"

  turn_to(tab, "Thursday")
  expect tab.texts(css(".evening .words")) == ["The cat is inside the bed."]
  expect tab.texts(css(".evening .verdict")) == [
    "We did wonder, from your face. It will be so by morning. So the bed is bigger than the cat.",
  ]
}

test "the host reports a contradiction in person" {
  tab = open_tab("/?room=ollo.air-inside-room.monday-you-fears-air")
  expect tab.has_text(css(".evening .verdict"), "Contradiction! Together with statement 1, this")
  expect tab.texts(css(".evening .set-aside .words")) == ["You fear air."]
}

fn offers_a_word(tab: BrowserTab) -> Bool { tab.is_visible("Have a word with your host") }

test "while composing, you see what's left, their open questions and tomorrow's furnishing" {
  tab = arrive_having_said(:ollo, ["air inside room"])
  noodles = "Do you sleep better with noodles, or without?"
  tab.click("Have a word with your host")
  expect tab.texts(css("dialog .allowance")) == ["9 left"] and tab.is_visible("Statement 2 of 10")
  expect tab.is_visible("Tomorrow: the bed") and tab.texts(css(".worries li")).has(noodles)

  compose(tab, "air inside room")
  expect tab.is_disabled("Say it") and tab.is_visible("You've already told them that.")
  tab.click("Close")
  have_a_word(tab, "feathers inside bed")
  expect tab.count(css("dialog")) == 0 and tab.is_focused(css(".evening"))

  tab.click("On to Tuesday")
  tab.click("Have a word with your host")
  expect tab.texts(css("dialog .allowance")) == ["8 left"] and tab.is_visible("Statement 3 of 10")
  expect tab.is_visible("Tomorrow: the cup") and not tab.texts(css(".worries li")).has(noodles)
}

// Reads the open day's picture, diary and outcome, and the bed's sheet.
fn day_shown(tab: BrowserTab) -> List<Text> {
  fillings = ["soup", "feathers"].map(it => {
    "{it} {tab.count(css("[data-thing=bed] > [data-thing={it}]"))}"
  })

  tab.click("Why the bed?")
  sheet = tab.texts(css("dialog"))
  tab.click("Close")
  fillings + tab.texts(css(".diary article")) + sheet
}

test "a word on Monday is the only one that evening, and leaves Monday as it was" {
  tab = arrive_having_said(:ollo, ["air inside room"])
  before = day_shown(tab)
  expect before[..2] == ["soup 1", "feathers 0"]
  have_a_word(tab, "feathers inside bed")
  expect day_shown(tab) == before and not offers_a_word(tab)
  tab.reload()
  expect tab.texts(css(".evening .words")) == ["Feathers are inside the bed."]
  expect not offers_a_word(tab)

  tab.click("On to Tuesday")
  expect day_shown(tab)[..2] == ["soup 0", "feathers 1"] and offers_a_word(tab)
  go_on_to(tab, "Guest book")
  expect tab.is_visible("2 good days out of 7")
  turn_to(tab, "Monday")
  expect day_shown(tab) == before

  turn_to(tab, "Guest book")
  tab.click("Copy a link to it")
  expect tab.copied()?.ends_with("=ollo.air-inside-room.monday-feathers-inside-bed") == true
}

test "only today's page has an evening to speak on, and Sunday's doesn't" {
  tab = arrive_having_said(:ollo, ["air inside room"])
  go_on_to(tab, "Saturday")
  expect offers_a_word(tab)
  turn_to(tab, "Monday")
  expect not offers_a_word(tab)
  go_on_to(tab, "Sunday")
  expect not offers_a_word(tab)
}

test "a friend can't say anything, even while their own week has an evening" {
  tab = arrive_having_said(:ollo, ["air inside room"])
  expect offers_a_word(tab)
  tab.visit("/?room=ollo.air-inside-room")
  for day in Day.all {
    go_on_to(tab, day.label)
    expect not offers_a_word(tab)
  }

  tab.click("Play for yourself")
  expect open_page(tab) == "Monday" and offers_a_word(tab)
}

test "no evening follows the tenth statement" {
  said = Thing.all[1..=9].map(thing => "you warmer {thing.name}")
  tab = arrive_having_said(:ollo, said.map(it => it[..]))
  have_a_word(tab, "air inside room")
  expect tab.texts(css(".evening .disc")) == ["10"]
  for day in Day.all {
    go_on_to(tab, day.label)
    expect not offers_a_word(tab)
  }
}

test "two tabs share an evening, even with a draft waiting in each" {
  set_time_limit(120s)
  tab = arrive_having_said(:ollo, [])
  other = open_tab("/")
  tab.click("Have a word with your host")
  compose(tab, "you needs air")
  have_a_word(other, "you needs soup")
  for each_tab in [tab, other] {
    expect each_tab.count(css(".composer")) == 0 and not offers_a_word(each_tab)
    expect each_tab.texts(css(".evening .words")) == ["You need soup."]
  }
}

test "an evening fits a phone" {
  set_time_limit(120s)
  tab = arrive_having_said(:thrum, ["you needs soup"])
  tab.resize(320, 640)
  tab.click("Have a word with your host")
  compose(tab, "feathers warmer water")
  wait(1s)
  box = tab.bounding_box(css("dialog"))
  expect box.x >= 0.0
    and box.x + box.width <= 320.0
    and box.y >= 0.0
    and box.y + box.height <= 640.0
  expect not tab.overflows_horizontally(css("dialog"))

  tab.click("Say it")
  wait(1s)
  verdict = tab.bounding_box(css(".evening .verdict"))
  expect verdict.y >= 0.0 and verdict.y + verdict.height <= 640.0
  expect not tab.overflows_horizontally(css(".evening"))
    and not tab.overflows_horizontally(css("html"))
}
